#!/usr/bin/env python3
"""Folds what real runtimes print. Each program fails in one way 20 times, with a new message each
time and a wrapper every other time. Then it fails with another root type, and overflows twice."""
import os
import re
import shutil
import subprocess

JAVA = """
public class Shop {
  public static void query(int n) throws Exception {
    throw n < 20 ? new java.sql.SQLException("order " + n) : new java.io.IOException("closed");
  }
  static void load(int n) throws Exception {
    try { if (n % 2 == 0) query(n); else Shop.class.getMethod("query", int.class).invoke(null, n); }
    catch (Exception e) { throw n % 2 == 0 ? e : new RuntimeException("wrapped", e); }
  }
  static int even(int n) { return odd(n) + 1; }
  static int odd(int n) { return even(n) + 1; }
  public static void main(String[] args) {
    for (int n = 0; n < 23; n++) {
      System.err.println("INFO request " + n);
      try { if (n < 21) load(n); else if (n == 21) even(n); else odd(n); } catch (Throwable e) { e.printStackTrace(); }
    }
  }
}
"""

PYTHON = """
import sys, traceback
def query(n): raise (TimeoutError if n < 20 else KeyError)(f"order {n}")
def load(n):
    try: query(n)
    except Exception as e:
        if n % 2: raise RuntimeError("wrapped") from e
        raise
def even(n): odd(n)
def odd(n): even(n)
for n in range(23):
    print("INFO request", n, file=sys.stderr)
    try: (load if n < 21 else even if n == 21 else odd)(n)
    except Exception: traceback.print_exc()
"""

NODE = """
function query(n) { throw new (n < 20 ? TypeError : URIError)(`order ${n}`) }
function load(n) { try { query(n) } catch (e) { throw n % 2 ? new Error('wrapped', { cause: e }) : e } }
function even(n) { odd(n) }
function odd(n) { even(n) }
for (let n = 0; n < 23; n++) {
  console.error('INFO request ' + n)
  try { (n < 21 ? load : n == 21 ? even : odd)(n) } catch (e) { console.error('failed:', e) }
}
"""

EXPECTED = ["#1", *(f"#1, seen {n} times" for n in range(2, 21)), "#2", "#3", "#3, seen 2 times"]

for command, file, source in [("java", "Shop.java", JAVA), ("python3", "shop.py", PYTHON), ("node", "shop.js", NODE)]:
    if not shutil.which("javac" if command == "java" else command):
        print(f"{command} isn't installed, so its traces weren't tried")
        continue

    with open(file, "w") as out:
        out.write(source)
    plain = {**os.environ, "NO_COLOR": "1"}
    log = subprocess.run([command, file], capture_output=True, check=True, env=plain).stderr
    folded = subprocess.run([os.environ["PROGRAM"]], input=log, capture_output=True, check=True).stdout.decode()

    assert re.findall(r"^\[trace (.*?)\]", folded, re.M) == EXPECTED, folded
    assert re.findall(r"^INFO request (\d+)$", folded, re.M) == [str(n) for n in range(23)], folded
    assert re.search(r"seen 20 times\] .*wrapped; caused by .*order 19\nINFO request 20\n", folded), folded
    assert re.search(r"\[previous \d+ lines repeated \d+ more times\]", folded), folded
