[
  { "name": "A-101", "size": 400, "samples": [
    { "examined": 32, "findings": [
      { "piece": 7, "defect": "scratch" },
      { "piece": 7, "defect": "crack" },
      { "piece": 19, "defect": "stain" }
    ] },
    { "examined": 32, "findings": [{ "piece": 3, "defect": "scratch" }] }
  ] },
  { "name": "A-102", "size": 40, "samples": [
    { "examined": 8, "findings": [{ "piece": 2, "defect": "wrong thread" }] }
  ] },
  { "name": "A-103", "size": 2000, "samples": [
    { "examined": 50, "findings": [{ "piece": 41, "defect": "live wire" }] }
  ] },
  { "name": "A-104", "size": 60, "samples": [
    { "examined": 32, "findings": [{ "piece": 12, "defect": "crack" }] }
  ] }
]
