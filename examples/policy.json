{
  "defects": {
    "scratch": "minor",
    "stain": "minor",
    "crack": "major",
    "wrong thread": "major",
    "live wire": "critical"
  },
  "switching": {
    "normal_to_tightened": { "rejected": 2, "of_last": 5 },
    "tightened_to_normal": { "accepted_in_a_row": 5 },
    "normal_to_reduced": { "accepted_in_a_row": 10 },
    "reduced_to_normal": { "rejected": 1, "of_last": 1 }
  },
  "table": [
    {
      "from": 1, "to": 50,
      "reduced": {
        "first":  { "size": 3, "critical": { "accept": 0, "reject": 1 }, "major": { "accept": 0, "reject": 1 }, "minor": { "accept": 0, "reject": 2 } }
      },
      "normal": {
        "first":  { "size": 8, "critical": { "accept": 0, "reject": 1 }, "major": { "accept": 0, "reject": 1 }, "minor": { "accept": 1, "reject": 2 } }
      },
      "tightened": {
        "first":  { "size": 13, "critical": { "accept": 0, "reject": 1 }, "major": { "accept": 0, "reject": 1 }, "minor": { "accept": 1, "reject": 2 } }
      }
    },
    {
      "from": 51, "to": 500,
      "reduced": {
        "first":  { "size": 20, "critical": { "accept": 0, "reject": 1 }, "major": { "accept": 1, "reject": 3 }, "minor": { "accept": 2, "reject": 5 } }
      },
      "normal": {
        "first":  { "size": 32, "critical": { "accept": 0, "reject": 1 }, "major": { "accept": 0, "reject": 3 }, "minor": { "accept": 2, "reject": 5 } },
        "second": { "size": 32, "critical": { "accept": 0, "reject": 1 }, "major": { "accept": 3, "reject": 4 }, "minor": { "accept": 6, "reject": 7 } }
      },
      "tightened": {
        "first":  { "size": 32, "critical": { "accept": 0, "reject": 1 }, "major": { "accept": 0, "reject": 2 }, "minor": { "accept": 1, "reject": 4 } },
        "second": { "size": 32, "critical": { "accept": 0, "reject": 1 }, "major": { "accept": 1, "reject": 2 }, "minor": { "accept": 4, "reject": 5 } }
      }
    },
    {
      "from": 501,
      "reduced": {
        "first":  { "size": 32, "critical": { "accept": 0, "reject": 1 }, "major": { "accept": 1, "reject": 4 }, "minor": { "accept": 3, "reject": 6 } }
      },
      "normal": {
        "first":  { "size": 50, "critical": { "accept": 0, "reject": 1 }, "major": { "accept": 1, "reject": 4 }, "minor": { "accept": 3, "reject": 7 } },
        "second": { "size": 50, "critical": { "accept": 0, "reject": 1 }, "major": { "accept": 4, "reject": 5 }, "minor": { "accept": 8, "reject": 9 } }
      },
      "tightened": {
        "first":  { "size": 50, "critical": { "accept": 0, "reject": 1 }, "major": { "accept": 0, "reject": 3 }, "minor": { "accept": 2, "reject": 5 } },
        "second": { "size": 50, "critical": { "accept": 0, "reject": 1 }, "major": { "accept": 3, "reject": 4 }, "minor": { "accept": 6, "reject": 7 } }
      }
    }
  ]
}
