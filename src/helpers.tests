// Plans and a policy that several modules' tests share.
import ./defects { Positive }
import ./plans { Limit, Plan, Stage }
import ./policies { Policy }

// A stage that allows no critical piece. Each pair is an acceptance and a rejection number.
pub fn stage(size: Positive, major: (Size, Size), minor: (Size, Size)) -> Stage {
  Stage {
    size,
    critical: Limit { accept: 0, reject: 1 },
    major: Limit { accept: major.0, reject: major.1 },
    minor: Limit { accept: minor.0, reject: minor.1 },
  }
}

pub fn double_plan() -> Plan {
  Plan { first: stage(13, (0, 2), (1, 4)), second: stage(13, (1, 2), (4, 5)) }
}

const example_bytes: [u8] = embed "../examples/policy.json"

pub fn example_json() -> Text { example_bytes.utf8() else panic("the example is UTF-8") }

pub fn example_policy() -> Policy { Policy.parse(example_bytes) }
