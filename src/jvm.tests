import ./outlines { outline }

test "frames are told apart by who wrote them" {
  expect outline("""
    Exception in thread "main" java.lang.IllegalStateException: closed
    \tat app//com.acme.Shop.load(Shop.java:7) ~[shop.jar:1.0]
    \tat java.base/sun.reflect.Accessor.invoke(Native Method)
    \t... suppressed 3 lines
    \tat jdk.proxy2/jdk.proxy2.$Proxy9.load(Unknown Source)
    \tat Shop$$Lambda$1/0x08.run(Unknown Source)
    \tat java.base/java.lang.Thread.run(Thread.java:840)
    \tat noon the shop closed
    """)
    == "java.lang.IllegalStateException(com.acme.Shop.load:7, sun.reflect.Accessor.invoke: glue, "
      + "jdk.proxy2.$Proxy9.load: glue, Shop$$Lambda$1/0x08.run: glue, "
      + "java.lang.Thread.run:840 library), then 1"
}

test "causes are followed, and a suppressed exception's causes aren't among them" {
  expect outline("""
    a.Outer: order 1
    \tat a.S.load(S.java:7)
    \tat a.S.main(S.java:11)
    \tSuppressed: a.Close: x
    \t\t... 2 more
    \tCaused by: a.Deep
    \t\t... 2 more
    Caused by: a.Root: timeout
      Detail: row 1
    ### Cause: java.sql.SQLException: timeout
    \tat a.S.query(S.java:6)
    \t... 2 common frames omitted
    INFO next
    """)
    == "a.Outer(a.S.load:7, a.S.main:11) < a.Root(a.S.query:6, +2) "
      + "suppressed a.Close(+2) suppressed a.Deep(+2), then 1"
}

test "a cause without frames doesn't take in the next trace" {
  expect outline("""
    a.Outer
    \tat a.S.main(S.java:1)
    Caused by: a.Root: no frames
    done
    java.lang.Exception: next
    \tat a.S.main(S.java:2)
    """)
    == "a.Outer(a.S.main:1) < a.Root(), then 3"
}

test "the root may come first, and a circle isn't a root" {
  expect outline("a.Root\n  at a.S.f(S.java:1)\nWrapped by: a.Middle\nWrapped by: a.Outer")
    == "a.Outer() < a.Middle() < a.Root(a.S.f:1)"
  expect outline("a.P\n  at a.S.f(S.java:1)\nCaused by: a.Q\nCaused by: [CIRCULAR REFERENCE: a.P]")
    == "a.P(a.S.f:1) < a.Q()"
}

test "an exception without frames, frames without one and .NET's traces aren't the JVM's" {
  expect outline(
    each(
      "java.lang.NullPointerException\nINFO next",
      "Thread dump\n\tat a.S.main(S.java:1)",
      "System.Exception: x\n   at Shop.Load(String id) in Shop.cs:line 7",
      "System.Exception: x\n   at Shop.Main()",
    )
  ) == "no trace"
}

test "a framework's frames aren't the application's, and nor are generated ones" {
  library =
    each("org.springframework", "org.apache", "org.hibernate", "io.netty", "kotlin", "scala")
  glue = each(
    "a.S$HibernateProxy$1",
    "a.S$$EnhancerByGuice$$1",
    "a.S$$FastClassByGuice$$1",
    "a.S$auxiliary$1",
  )
  expect outline("a.X\n\tat {library}.F.f(F.java:1)\n\tat {glue}.f(S.java:2)")
    == "a.X({library}.F.f:1 library, {glue}.f:2 glue)"
}

test "the first frame needn't have a line number, and frames may be cut short" {
  source = each("Native Method", "Unknown Source", "<generated>", "S.kt")
  expect outline("a.X\n\tat a.S.f({source})\n\t...\nCaused by: a.Y") == "a.X(a.S.f:) < a.Y()"
}

test "a first exception without frames still has its causes and its suppressed exceptions" {
  expect outline("a.QuietException: x\nCaused by: a.Declined\n\tat a.S.f(S.java:1)")
    == "a.QuietException() < a.Declined(a.S.f:1)"
  expect outline("""
    a.QuietException: x
    \tSuppressed: a.CloseException
    \t\tat a.S.f(S.java:1)
    \tCaused by: a.Deep
    \t\t... 1 more
    """)
    == "a.QuietException() suppressed a.CloseException(a.S.f:1) suppressed a.Deep(+1)"
}

test "a caption only ends a first heading if it has a type, and the JVM's frames come below it" {
  expect outline("a.XException: x\nCaused by: a slow disk\n\tat a.S.f(S.java:1)")
    == "a.XException(a.S.f:1)"
  expect outline("a.XException: x\nCaused by: Timeout\n    at f (/a.js:1:1)")
    == "a.XException(f:1:1)"
  expect outline("a.X: x\nCaused by: a.Y\n{each("", "a.Z\n\tat a.S.f(S.java:1)")}") == "no trace"
}

test "a class is generated if it has a generator's whole mark, and not just its word" {
  word =
    each("Proxy", "Lambda", "CGLIB", "EnhancerBy", "FastClassBy", "HibernateProxy", "auxiliary")
  written = "a.{each("", "S", "S$")}{word}{each("", "Handler", "Handler$1")}"
  expect outline("a.X\n\tat {written}.f(S.java:1)") == "a.X({written}.f:1)"

  for generated in ["com.sun.proxy.$Proxy0", "a.$Proxy12", "a.S$Proxy$_$$_WeldClientProxy"] {
    expect outline("a.X\n\tat {generated}.f(S.java:1)") == "a.X({generated}.f:1 glue)"
  }
}
