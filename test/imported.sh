#!/bin/sh
# Runs all the README's examples from a project of their own, and compares what they print with the README.
# The other tests are inside the package, so they can use things that an importer can't.
set -eu

package=$PWD
work=$(mktemp -d)
trap 'rm -rf "$work"' EXIT

# Prints the README's code block that has this language and this number, counting from 1.
block() {
  awk -v fence='```'"$1" -v wanted="$2" '
    $0 == "```" { inside = 0 }
    inside { print }
    $0 == fence { inside = ++count == wanted }
  ' "$package/README.md"
}

# Prints how many of the README's code blocks have this language.
count() { grep -c -x '```'"$1" "$package/README.md"; }

# Each block of Stet is a whole program, and the block of text with the same number is what it prints.
examples=$(count stet)
if [ "$examples" != "$(count text)" ]; then
  echo "each example in README.md needs one block of text, with what it prints" >&2
  exit 1
fi

stet new "$work/app" tool empty > /dev/null
cd "$work/app"
stet add "$package" local/pipeline > /dev/null
for number in $(seq "$examples"); do
  block stet "$number" > src/main.stet
  block text "$number" > "$work/expected"
  stet run > "$work/printed"
  diff "$work/expected" "$work/printed"
  if grep -q '^const retr:' src/main.stet; then cp src/main.stet "$work/retr.stet"; fi
done

# One example says that its RETR is right for any mail, so try it on generated ones.
cp "$work/retr.stet" src/main.stet
cat > src/main.tests << 'END'
import local/pipeline { Event, Finished, Outcome }

table Start | text: Str {
  nothing | ""
  ok      | "+OK"
  error   | "-ERR"
  prompt  | "+ "
  dot     | "."
}

data MailLine { start: Start, rest: Text }

// A server adds a dot to a line that begins with one.
fn as_sent(line: MailLine) -> Text {
  text = "{line.start.text}{line.rest}"
  if text.starts_with(".") { ".{text}" } else { text }
}

test "each RETR gets all of its own mail, or its error if there's none" (mails: List<List<MailLine>?>) {
  var pop = Pipeline<Int, Kind, Text>.new()
  tickets = List.filled_by(mails.size, number => pop.submit(number, retr))
  while pop.next_to_send() is not none {}

  var expected = List<Event<Int, Text>>()
  for number, mail in mails {
    parts: List<Text> = if mail is some(lines) { ["+OK"] + lines.map(as_sent) } else { [] }
    last: Text = if mail is none { "-ERR no such message" } else { "." }
    for line in parts + [last] { pop.receive(classify(line), line) }

    outcome: Outcome<Text> = if mail is none { :failed(last) } else { :answered(last) }
    for line in parts { expected.push(:part(tickets[number], line)) }
    expected.push(:finished(Finished { ticket: tickets[number], command: number, outcome }))
  }

  for event in expected { expect pop.next_event() == event }
  expect pop.next_event() is none and not pop.is_stopped
}
END
stet test src/main.tests
