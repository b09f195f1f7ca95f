// Reads the traces of Java, Kotlin and Scala, as the JVM, Logback and Log4j print them.
part proofs/jvm, proofs/jvm_root

import ./headings
import ./lines {
  Cursor, agree, are_alike, depth_of, indent, is_in_step, is_log_record, is_number, must_agree,
}
import ./lookalikes
import ./traces { Chain, Exception, Frame, Owner, Trace }

const library_packages: List<Text> = """
  java. javax. jakarta. jdk. sun. com.sun. kotlin. kotlinx. scala. groovy. android. androidx.
  com.android. org.springframework. org.apache. org.hibernate. org.eclipse. org.glassfish.
  org.jboss. org.junit. org.aspectj. org.postgresql. org.jooq. io.netty. io.grpc. io.undertow.
  io.vertx. io.quarkus. io.micronaut. io.micrometer. io.opentelemetry. io.reactivex. io.lettuce.
  io.github.resilience4j. reactor. akka. feign. okhttp3. retrofit2. redis.clients. oracle.
  com.zaxxer. com.mysql. com.mongodb. com.fasterxml. com.google.common. com.amazonaws.
  software.amazon.
  """.words()
  .map(word => "{word}")

const reflection_packages: List<Text> = [
  "java.lang.reflect.", "java.lang.invoke.", "jdk.internal.reflect.", "sun.reflect.",
]

const generated_marks: List<Text> = [
  "$Proxy$_$$_", "$$Lambda", "CGLIB$", "$$EnhancerBy", "$$FastClassBy", "$HibernateProxy$",
  "$auxiliary$",
]

// The JVM's own proxies are numbered, as in `$Proxy9`.
fn is_generated(method: [u8]) -> Bool {
  method.cut_bytes("$Proxy").1 is some(['0'..='9', ..])
    or generated_marks.any(mark => method.contains(mark))
}

fn owner(method: [u8]) -> Owner {
  if reflection_packages.any(package => method.starts_with(package)) { return :glue }
  if method.has('$') and is_generated(method) { return :glue }
  if library_packages.any(package => method.starts_with(package)) { :library } else { :application }
}

// Drops a class loader and a module, as in `java.base/`. A lambda's address follows a slash too.
fn without_module(method: [u8]) -> [u8] {
  before_address = method.cut_bytes("/0x").0
  if before_address.find_last('/') is some(slash) { method[slash + 1..] } else { method }
}

// Whether the text after a frame is another writer's, which got in before the frame's line break.
fn is_another_line(after: [u8]) -> Bool {
  after is ['a'..='z' | 'A'..='Z' | '0'..='9', ..] or is_log_record(after)
}

// Reads a line such as `at com.acme.Shop.load(Shop.java:7) ~[shop.jar:1.0]`.
fn parse_frame(line: [u8]) -> Frame? {
  (method, rest) = (try line.trim_start().strip_prefix("at ")).cut('(')
  (source, after) = (try rest).cut(')')
  if is_another_line(try after) or not method.has('.') or method.ends_with(" ") { return none }

  function = without_module(method)
  (file, number) = source.cut(':')
  Frame { function, file, line: number else "", owner: owner(function) }
}

// .NET's frames look much the same, but have parameters where the JVM's have a source file.
pub fn opens_frames(line: [u8]) -> Bool {
  if indent(line) == 0 { return false }
  frame = parse_frame(line) else return false
  is_number(frame.line)
    or frame.file is "Native Method" | "Unknown Source" | "<generated>"
    or (frame.file.has('.') and not frame.file.has(' '))
}

// Reads the count in `... 12 more` or `... 12 common frames omitted`.
fn shared_count(text: [u8]) -> Size? {
  (digits, words) = (try text.strip_prefix("... ")).cut(' ')
  if words is not some("more" | "common frames omitted") { return none }
  Size.of(try digits.parse_digits(10))
}

// Log4j notes the frames that it filtered out as `... suppressed 3 lines`, or for one as `...`.
fn notes_filtered_frames(text: [u8]) -> Bool {
  (count, words) = (text.strip_prefix("... suppressed ") else return text == "...").cut(' ')
  is_number(count) and words is some("lines")
}

fn is_in_frames(line: [u8]) -> Bool {
  text = line.trim_start()
  indent(line) > 0
    and (parse_frame(line) is not none
      or shared_count(text) is not none
      or notes_filtered_frames(text))
}

fn read_frames(edit cursor: Cursor, edit exception: Exception) {
  claim cursor.follows(old cursor) and exception.type_name == old exception.type_name
  claim every at in old cursor.at..cursor.at { not has_caption((old cursor).line(at)) }

  while cursor.peek() is some(line) and indent(line) > 0 {
    if parse_frame(line) is some(frame) {
      exception.frames.push(frame)
    } else if shared_count(line.trim_start()) is some(count) {
      exception.shared_frames = count
    } else if not is_in_frames(line) {
      return
    }

    cursor.skip()
  }
}

table Caption | text: Str {
  caused_by   | "Caused by: "
  wrapped_by  | "Wrapped by: "
  suppressed  | "Suppressed: "
}

fn caption_of(line: [u8]) -> Caption? {
  claim if result is some(caption) {
    type_after(caption.text, line) is not none
  } else {
    not has_caption(line)
  }

  Caption.all.first_where(caption => line.trim_start().starts_with(caption.text))
}

// Whether a caption has a type after it, where a message's "Caused by: a slow disk" has none.
pub fn has_captioned_type(line: [u8]) -> Bool {
  caption = caption_of(line) else return false
  heading = line.trim_start()[caption.text.size..]
  headings.starts_with_name(heading) or headings.starts_with_semicolon_name(heading)
}

// Whether the heading above this line is the JVM's.
pub fn follows_heading(line: [u8]) -> Bool { opens_frames(line) or has_captioned_type(line) }

// Whether the frames below this line can't be those of an exception above it.
pub fn interrupts_message(line: [u8]) -> Bool {
  headings.opens_plainly(line)
    or headings.starts_with_semicolon_name(line)
    or lookalikes.is_in_thread_dump(line)
}

// Reads the exception whose caption is at the cursor. It needn't have any frames.
fn read_captioned(edit cursor: Cursor, caption: Caption) -> Exception {
  claim cursor.follows(old cursor) and cursor.at > old cursor.at
  claim if type_after(caption.text, (old cursor).line(old cursor.at)) is some(name) {
    result.type_name == name
  }

  claim every at in old cursor.at + 1..cursor.at { not has_caption((old cursor).line(at)) }

  size = cursor.message_size(
    line => is_in_frames(line) or caption_of(line) is not none,
    line => interrupts_message(line),
  )
  var heading = cursor.take_message(size else 1)
  heading[0] = heading[0][caption.text.size..]
  var exception = Exception { type_name: headings.leading_jvm_type(heading[0]), heading }
  read_frames(edit cursor, edit exception)
  exception
}

// The exceptions of a trace so far.
type Found {
  causes: Chain,
  wrappers: List<Exception> = [],
  attached: List<Exception> = [],
  // A suppressed exception's own causes are indented as far as it is, or further.
  suppressed_indent: Int? = none,
}

fn Found.add(edit self, take exception: Exception, caption: Caption, depth: Int) {
  claim is_added(old self, self, exception.type_name, caption, depth)

  if exception.type_name.starts_with("[CIRCULAR REFERENCE") { return }

  if @suppressed_indent is some(least) and depth < least { @suppressed_indent = none }
  if caption == :suppressed and @suppressed_indent is none { @suppressed_indent = depth }

  if @suppressed_indent is not none {
    exception.relation = :suppressed
    @attached.push(exception)
  } else if caption == :wrapped_by {
    @wrappers.push(exception)
  } else {
    @causes.push(exception)
  }
}

// The type is all that's between a caption and the next colon, or a dotted name before a semicolon.
spec fn type_after(caption: [u8], line: [u8]) -> [u8]? {
  text = try line.trim_start().strip_prefix(caption)
  name = text.cut(';').0
  some(if headings.is_word(name) and name.has('.') { name } else { text.cut(':').0 })
}

spec fn has_caption(line: [u8]) -> Bool {
  text = line.trim_start()
  text.starts_with("Caused by: ")
    or text.starts_with("Wrapped by: ")
    or text.starts_with("Suppressed: ")
}

// Whether the line gives an exception with this caption, and doesn't just point back to one.
spec fn gives(caption: [u8], line: [u8]) -> Bool {
  type_after(caption, line) is some(name) and not name.starts_with("[CIRCULAR REFERENCE")
}

spec fn gives_any(line: [u8]) -> Bool {
  gives("Caused by: ", line) or gives("Wrapped by: ", line) or gives("Suppressed: ", line)
}

// Whether a suppressed exception starts at `from`, and none before `to` is indented less.
spec fn is_suppressing(log: Cursor, from: Int, to: Int) -> Bool {
  gives("Suppressed: ", log.line(from)) and every at in from..to {
    if gives_any(log.line(at)) { depth_of(log.line(at)) >= depth_of(log.line(from)) }
  }
}

// The root is the last cause among these lines that isn't a suppressed exception's. If there's
// none, it's the first exception.
pub spec fn root_type(first: [u8], log: Cursor, from: Int, to: Int) -> [u8] {
  decreases to - from

  if to <= from { return first }
  last = log.line(to - 1)
  if gives("Caused by: ", last) and not (any above in from..to { is_suppressing(log, above, to) }) {
    return type_after("Caused by: ", last) else []
  }

  root_type(first, log, from, to - 1)
}

// Reads the rest of a trace, from the line below its first heading.
pub fn read_trace(edit cursor: Cursor, take first: Exception) -> Trace {
  claim cursor.follows(old cursor)
  claim result.root().type_name == root_type(first.type_name, old cursor, old cursor.at, cursor.at)

  // It doesn't stop short of a cause.
  claim not has_caption((old cursor).line(cursor.at))

  spec log = cursor
  spec first_type = first.type_name
  read_frames(edit cursor, edit first)
  proof passes_over(first_type, log, log.at, log.at, cursor.at)
  var found = Found { causes: [first] }
  while cursor.peek() is some(line) and caption_of(line) is some(caption) {
    // What's found so far has the root of the lines so far.
    invariant cursor.follows(log) and has_found(found, first_type, log, cursor.at)

    spec at = cursor.at
    spec before = found
    found.add(read_captioned(edit cursor, caption), caption, indent(line))
    proof adds_caption(before, found, first_type, log, at, caption)
    proof passes_over(first_type, log, log.at, at + 1, cursor.at)
  }

  found.wrappers.reverse()
  found.wrappers.append(take found.causes)
  Trace { chain: found.wrappers, attached: found.attached }
}
