{
  "draft": "draft-example-relay",
  "revisions": [
    {"name": "00"},
    {"name": "01", "changes": ["resumption"]},
    {"name": "02", "changes": ["compression"]}
  ],
  "features": {
    "handshake": {},
    "streams": {"needs": ["handshake"]},
    "resumption": {"optional": true, "needs": ["handshake"]},
    "early-data": {"optional": true, "needs": ["resumption"]},
    "compression": {"optional": true, "needs": ["streams"]}
  },
  "codebases": {"librelay": {}},
  "implementations": {
    "ash": {"ancestors": ["librelay"]},
    "ash-go": {"ancestors": ["librelay"]},
    "birch": {},
    "cedar": {"cannot_send": ["compression"]}
  },
  "tests": [
    {"feature": "handshake", "sender": "ash", "receiver": "birch", "revision": "00", "outcome": "passed"},
    {"feature": "handshake", "sender": "birch", "receiver": "ash", "revision": "00", "outcome": "passed"},
    {"feature": "resumption", "sender": "birch", "receiver": "ash", "revision": "00", "outcome": "passed"},
    {"feature": "streams", "sender": "ash-go", "receiver": "cedar", "revision": "01", "outcome": "passed"},
    {"feature": "streams", "sender": "cedar", "receiver": "birch", "revision": "01", "outcome": "passed"},
    {"feature": "resumption", "sender": "ash", "receiver": "birch", "revision": "01", "outcome": "passed"},
    {"feature": "early-data", "sender": "ash", "receiver": "birch", "revision": "02", "outcome": "passed"},
    {"feature": "early-data", "sender": "birch", "receiver": "ash", "revision": "02", "outcome": "passed"},
    {"feature": "compression", "sender": "ash", "receiver": "ash-go", "revision": "02", "outcome": "passed"},
    {"feature": "compression", "sender": "ash", "receiver": "birch", "revision": "02", "outcome": "failed"}
  ]
}
