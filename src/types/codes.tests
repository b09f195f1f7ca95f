// Node's codes and the base classes in brackets after a name, which are both part of a type.
import ../helpers { fold, summary_of }
import ./generating { node_frame }

test "a code tells Node errors apart, whatever their messages" {
  expect fold("""
    Error: cannot read for Alice: gone
        at charge (/srv/pay.js:4:9) \{
      code: 'ENOENT'
    }
    Error: cannot read for Alice: gone
        at charge (/srv/pay.js:4:9) \{
      code: 'EACCES'
    }
    Error: cannot read for Bob: gone
        at charge (/srv/pay.js:4:9) \{
      code: 'ENOENT'
    }

    """)
    == """
      [trace #1]
      Error: cannot read for Alice: gone
          at charge (/srv/pay.js:4:9) \{
        code: 'ENOENT'
      }
      [trace #2]
      Error: cannot read for Alice: gone
          at charge (/srv/pay.js:4:9) \{
        code: 'EACCES'
      }
      [trace #1, seen 2 times] Error: cannot read for Bob: gone

      """
}

test "a numeric code counts, and is the same in quotes" {
  expect fold("""
    Error: 5 NOT_FOUND: order 7
        at call (/srv/api.js:4:9) \{
      code: 5,
      details: 'x'
    }
    Error: 14 UNAVAILABLE: no connection
        at call (/srv/api.js:4:9) \{
      code: 14,
      details: 'x'
    }
    Error: 5 NOT_FOUND: order 8
        at call (/srv/api.js:4:9) \{
      code: '5',
      details: 'x'
    }
    Error: 14 UNAVAILABLE: reset
        at call (/srv/api.js:4:9) \{
      code: 14
    }

    """)
    == """
      [trace #1]
      Error: 5 NOT_FOUND: order 7
          at call (/srv/api.js:4:9) \{
        code: 5,
        details: 'x'
      }
      [trace #2]
      Error: 14 UNAVAILABLE: no connection
          at call (/srv/api.js:4:9) \{
        code: 14,
        details: 'x'
      }
      [trace #1, seen 2 times] Error: 5 NOT_FOUND: order 8
      [trace #2, seen 2 times] Error: 14 UNAVAILABLE: reset

      """
}

test "a cause's numeric code counts, with its sign" {
  expect fold("""
    Error: save failed
        at save (/srv/api.js:9:3) \{
      [cause]: Error: rpc failed
          at call (/srv/api.js:4:9) \{
        code: -32601
      }
    }
    Error: save failed
        at save (/srv/api.js:9:3) \{
      [cause]: Error: rpc failed
          at call (/srv/api.js:4:9) \{
        code: 32601
      }
    }
    Error: no such method
        at call (/srv/api.js:4:9) \{
      code: -32601,
      details: 'x'
    }

    """)
    == """
      [trace #1]
      Error: save failed
          at save (/srv/api.js:9:3) \{
        [cause]: Error: rpc failed
            at call (/srv/api.js:4:9) \{
          code: -32601
        }
      }
      [trace #2]
      Error: save failed
          at save (/srv/api.js:9:3) \{
        [cause]: Error: rpc failed
            at call (/srv/api.js:4:9) \{
          code: 32601
        }
      }
      [trace #1, seen 2 times] Error: no such method

      """
}

test "a name in the message of a class such as Declined [Error] doesn't make a new failure" {
  expect fold("""
    Declined [Error]: Payment failed for Alice: card declined
        at call (/srv/api.js:4:9)
    Declined [Error]: Payment failed for Bob: card declined
        at call (/srv/api.js:4:9)
    12:00:01 ERROR failed: Declined [Error]: Carol: card declined
        at call (/srv/api.js:4:9)
    Error: save failed
        at save (/srv/api.js:9:3) \{
      [cause]: Declined [Error]: Payment failed for Dave: card declined
          at call (/srv/api.js:4:9)
    }
    Expired [Error]: Payment failed for Alice: card declined
        at call (/srv/api.js:4:9)
    Declined [TypeError]: Payment failed for Alice: card declined
        at call (/srv/api.js:4:9)
    Declined [TypeError]: Payment failed for Bob: card declined
        at call (/srv/api.js:4:9)

    """)
    == """
      [trace #1]
      Declined [Error]: Payment failed for Alice: card declined
          at call (/srv/api.js:4:9)
      [trace #1, seen 2 times] Declined [Error]: Payment failed for Bob: card declined
      [trace #1, seen 3 times] 12:00:01 ERROR failed: Declined [Error]: Carol: card declined
      [trace #1, seen 4 times] Error: save failed; caused by Declined [Error]: Payment failed for Dave: card declined
      [trace #2]
      Expired [Error]: Payment failed for Alice: card declined
          at call (/srv/api.js:4:9)
      [trace #3]
      Declined [TypeError]: Payment failed for Alice: card declined
          at call (/srv/api.js:4:9)
      [trace #3, seen 2 times] Declined [TypeError]: Payment failed for Bob: card declined

      """
}

test "a class is a sure type if what's in its brackets is one" {
  (inside, is_sure) = each(
    ("Error", true),
    ("Exception", true),
    ("OddThrowable", true),
    ("java.io.IOException", true),
    ("E404", false),
    ("ERROR", false),
    ("onError", false),
    ("NotFound", false),
  )
  expect summary_of("Declined [{inside}]: Alice: no card\n{node_frame}")
    .ends_with("#1 Declined [{inside}]{if is_sure { "" } else { " Alice" }}")
}

test "a logger's name with a level in brackets doesn't hide the type after it" {
  log = ["TypeError", "RangeError"]
    .map(name => "com.acme.Shop [Error]: {name}: x\n{node_frame}\n")
    .join("")
  expect summary_of(log).starts_with("2 traces: 2 in full")
}
