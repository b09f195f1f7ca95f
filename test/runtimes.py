#!/usr/bin/env python3
"""Folds what real runtimes print. Each program fails in one way 20 times, with a new message each
time and a wrapper every other time. Then it fails with another root type, and overflows twice."""
import os
import re
import shutil
import subprocess

JAVA = """
public class Shop {
  public static void query(int n) throws Exception {
    throw n < 20 ? new java.sql.SQLException("order " + n) : new java.io.IOException("closed");
  }
  static void load(int n) throws Exception {
    try { if (n % 2 == 0) query(n); else Shop.class.getMethod("query", int.class).invoke(null, n); }
    catch (Exception e) { throw n % 2 == 0 ? e : new RuntimeException("wrapped", e); }
  }
  static int even(int n) { return odd(n) + 1; }
  static int odd(int n) { return even(n) + 1; }
  public static void main(String[] args) {
    for (int n = 0; n < 23; n++) {
      System.err.println("INFO request " + n);
      try { if (n < 21) load(n); else if (n == 21) even(n); else odd(n); } catch (Throwable e) { e.printStackTrace(); }
    }
  }
}
"""

PYTHON = """
import sys, traceback
def query(n): raise (TimeoutError if n < 20 else KeyError)(f"order {n}")
def load(n):
    try: query(n)
    except Exception as e:
        if n % 2: raise RuntimeError("wrapped") from e
        raise
def even(n): odd(n)
def odd(n): even(n)
for n in range(23):
    print("INFO request", n, file=sys.stderr)
    try: (load if n < 21 else even if n == 21 else odd)(n)
    except Exception: traceback.print_exc()
"""

NODE = """
function query(n) { throw new (n < 20 ? TypeError : URIError)(`order ${n}`) }
function load(n) { try { query(n) } catch (e) { throw n % 2 ? new Error('wrapped', { cause: e }) : e } }
function even(n) { odd(n) }
function odd(n) { even(n) }
for (let n = 0; n < 23; n++) {
  console.error('INFO request ' + n)
  try { (n < 21 ? load : n == 21 ? even : odd)(n) } catch (e) { console.error('failed:', e) }
}
"""

EXPECTED = ["#1", *(f"#1, seen {n} times" for n in range(2, 21)), "#2", "#3", "#3, seen 2 times"]

for command, file, source in [("java", "Shop.java", JAVA), ("python3", "shop.py", PYTHON), ("node", "shop.js", NODE)]:
    if not shutil.which("javac" if command == "java" else command):
        print(f"{command} isn't installed, so its traces weren't tried")
        continue

    with open(file, "w") as out:
        out.write(source)
    plain = {**os.environ, "NO_COLOR": "1"}
    log = subprocess.run([command, file], capture_output=True, check=True, env=plain).stderr
    folded = subprocess.run([os.environ["PROGRAM"]], input=log, capture_output=True, check=True).stdout.decode()

    assert re.findall(r"^\[trace (.*?)\]", folded, re.M) == EXPECTED, folded
    assert re.findall(r"^INFO request (\d+)$", folded, re.M) == [str(n) for n in range(23)], folded
    assert re.search(r"seen 20 times\] .*wrapped; caused by .*order 19\nINFO request 20\n", folded), folded
    assert re.search(r"\[previous \d+ lines repeated \d+ more times\]", folded), folded

# These print stacks that aren't an exception's: a deadlock's thread dump, and a panic's backtraces.
DUMP = """
public class Dump {
  static void lock(Object first, Object second) {
    synchronized (first) { try { Thread.sleep(200); } catch (Exception e) {} synchronized (second) {} }
  }
  public static void main(String[] args) throws Exception {
    Object a = new Object(), b = new Object();
    new Thread(() -> lock(a, b), "Pool: TimeoutError: 1").start();
    new Thread(() -> lock(b, a)).start();
    Thread.sleep(600);
    var beans = java.lang.management.ManagementFactory.getPlatformMBeanServer();
    System.out.println(beans.invoke(new javax.management.ObjectName("com.sun.management:type=DiagnosticCommand"),
      "threadPrint", new Object[] {new String[] {"-l"}}, new String[] {String[].class.getName()}));
    for (var thread : java.lang.management.ManagementFactory.getThreadMXBean().dumpAllThreads(true, true)) System.out.print(thread);
    System.exit(0);
  }
}
"""

RUST = """
fn main() {
    eprintln!("Error: no such order\\n\\nStack backtrace:\\n{}", std::backtrace::Backtrace::capture());
    Err::<(), _>(std::fmt::Error).unwrap();
}
"""

for compiler, file, source, command, mark in [
    ("javac", "Dump.java", DUMP, "java Dump", b"java.lang.Thread.State: BLOCKED"),
    ("rustc -g", "fail.rs", RUST, "RUST_BACKTRACE=1 ./fail; RUST_BACKTRACE=full ./fail", b"stack backtrace:"),
]:
    if subprocess.run(f"{compiler} --version", shell=True, capture_output=True).returncode != 0:
        print(f"{compiler} can't be run, so {file} wasn't tried")
        continue

    with open(file, "w") as out:
        out.write(source)
    subprocess.run(f"{compiler} {file}", shell=True, check=True)
    log = subprocess.run(command, shell=True, stdout=subprocess.PIPE, stderr=subprocess.STDOUT).stdout
    assert mark in log, log
    folded = subprocess.run([os.environ["PROGRAM"]], input=log, capture_output=True, check=True).stdout
    assert folded == log, folded.decode()
