// What a message may and may not do to a trace's label.
import ./filter { Filter }
import ./identity { Rules }

fn fold(log: Str) -> Text {
  var filter = Filter.new(Rules {})
  (filter.feed(log) + filter.finish()).utf8_lossy()
}

test "a name in a plain Error's message doesn't make a new failure" {
  expect fold("""
    Error: Payment failed for Alice: card declined
        at charge (/srv/pay.js:4:9)
    Error: Payment failed for Bob: card declined
        at charge (/srv/pay.js:4:9)
    Error: cannot open Report.Pdf
        at charge (/srv/pay.js:4:9)
    12:00:01 ERROR request failed: Error: Charge failed for HtmD7nFdaq3n: card declined
        at charge (/srv/pay.js:4:9)

    """)
    == """
      [trace #1]
      Error: Payment failed for Alice: card declined
          at charge (/srv/pay.js:4:9)
      [trace #1, seen 2 times] Error: Payment failed for Bob: card declined
      [trace #1, seen 3 times] Error: cannot open Report.Pdf
      [trace #1, seen 4 times] 12:00:01 ERROR request failed: Error: Charge failed for HtmD7nFdaq3n: card declined

      """
}

test "nor does one after a dotted class name, though another class does" {
  expect fold("""
    com.acme.Declined: Payment failed for Alice: card declined
    \tat com.acme.Pay.charge(Pay.java:4)
    com.acme.Declined: Bob: card declined
    \tat com.acme.Pay.charge(Pay.java:4)
    Exception in thread "main" com.acme.Declined: Payment failed for Carol: card declined
    \tat com.acme.Pay.charge(Pay.java:4)
    com.acme.Expired: Payment failed for Alice: card declined
    \tat com.acme.Pay.charge(Pay.java:4)

    """)
    == """
      [trace #1]
      com.acme.Declined: Payment failed for Alice: card declined
      \tat com.acme.Pay.charge(Pay.java:4)
      [trace #1, seen 2 times] com.acme.Declined: Bob: card declined
      [trace #1, seen 3 times] Exception in thread "main" com.acme.Declined: Payment failed for Carol: card declined
      [trace #2]
      com.acme.Expired: Payment failed for Alice: card declined
      \tat com.acme.Pay.charge(Pay.java:4)

      """
}

test "nor does a class that a message mentions" {
  expect fold("""
    Exception in thread "Thread-0" java.lang.IllegalStateException: No handler for com.acme.Cart: giving up
    \tat com.acme.Pay.charge(Pay.java:4)
    Exception in thread "Thread-1" java.lang.IllegalStateException: No handler for com.acme.Order: giving up
    \tat com.acme.Pay.charge(Pay.java:4)
    java.lang.IllegalStateException: closed
    \tat com.acme.Pay.charge(Pay.java:4)

    """)
    == """
      [trace #1]
      Exception in thread "Thread-0" java.lang.IllegalStateException: No handler for com.acme.Cart: giving up
      \tat com.acme.Pay.charge(Pay.java:4)
      [trace #1, seen 2 times] Exception in thread "Thread-1" java.lang.IllegalStateException: No handler for com.acme.Order: giving up
      [trace #1, seen 3 times] java.lang.IllegalStateException: closed

      """
}

test "a cause is the same failure as the error alone, whatever their messages" {
  expect fold("""
    Error: Payment failed for Alice: card declined
        at charge (/srv/pay.js:4:9)
    TypeError: checkout failed
        at run (/srv/node_modules/q/index.js:1:1) \{
      [cause]: Error: Payment failed for Bob: card declined
          at charge (/srv/pay.js:4:9)
    }

    """)
    == """
      [trace #1]
      Error: Payment failed for Alice: card declined
          at charge (/srv/pay.js:4:9)
      [trace #1, seen 2 times] TypeError: checkout failed; caused by Error: Payment failed for Bob: card declined

      """
}

test "a word alone between colons after a plain Error still counts" {
  expect fold("""
    Error: request failed: NotFound: order 7
        at charge (/srv/pay.js:4:9)
    Error: request failed: Conflict: order 7
        at charge (/srv/pay.js:4:9)
    Error: NotFound: order 8
        at charge (/srv/pay.js:4:9)

    """)
    == """
      [trace #1]
      Error: request failed: NotFound: order 7
          at charge (/srv/pay.js:4:9)
      [trace #2]
      Error: request failed: Conflict: order 7
          at charge (/srv/pay.js:4:9)
      [trace #1, seen 2 times] Error: NotFound: order 8

      """
}

test "a word that ends in Error still counts in a message" {
  expect fold("""
    Error: could not charge TypeError: no card for Alice: skipped
        at charge (/srv/pay.js:4:9)
    Error: could not charge RangeError: no card for Alice: skipped
        at charge (/srv/pay.js:4:9)
    Error: could not charge TypeError: no card for Bob: skipped
        at charge (/srv/pay.js:4:9)

    """)
    == """
      [trace #1]
      Error: could not charge TypeError: no card for Alice: skipped
          at charge (/srv/pay.js:4:9)
      [trace #2]
      Error: could not charge RangeError: no card for Alice: skipped
          at charge (/srv/pay.js:4:9)
      [trace #1, seen 2 times] Error: could not charge TypeError: no card for Bob: skipped

      """
}

test "a line without a sure type is known by every word that could be one" {
  expect fold("""
    Shop: request failed NotFound: order 7
        at charge (/srv/pay.js:4:9)
    Shop: request failed Conflict: order 7
        at charge (/srv/pay.js:4:9)
    Shop: request failed NotFound: order 8
        at charge (/srv/pay.js:4:9)

    """)
    == """
      [trace #1]
      Shop: request failed NotFound: order 7
          at charge (/srv/pay.js:4:9)
      [trace #2]
      Shop: request failed Conflict: order 7
          at charge (/srv/pay.js:4:9)
      [trace #1, seen 2 times] Shop: request failed NotFound: order 8

      """
}

test "an error's code still counts" {
  expect fold("""
    Error: cannot read for Alice: gone
        at charge (/srv/pay.js:4:9) \{
      code: 'ENOENT'
    }
    Error: cannot read for Alice: gone
        at charge (/srv/pay.js:4:9) \{
      code: 'EACCES'
    }
    Error: cannot read for Bob: gone
        at charge (/srv/pay.js:4:9) \{
      code: 'ENOENT'
    }

    """)
    == """
      [trace #1]
      Error: cannot read for Alice: gone
          at charge (/srv/pay.js:4:9) \{
        code: 'ENOENT'
      }
      [trace #2]
      Error: cannot read for Alice: gone
          at charge (/srv/pay.js:4:9) \{
        code: 'EACCES'
      }
      [trace #1, seen 2 times] Error: cannot read for Bob: gone

      """
}
