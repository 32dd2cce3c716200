// Plays the example in README.md, so that it keeps running as shown.
import server/scenarios
import ./steps { discard_news, send, with_server }
import /test/invitation { Invitation, read_invitation }

const readme: Str = embed "../../README.md"

// `answer` is blank if the example leaves it out.
data Exchange { sender: Text, line: Text, answer: Text = "" }

fn example() -> List<Exchange> {
  section = (readme.cut_text("\n## An example\n").1 else panic("no example")).cut_text("\n## ").0
  var exchanges = List<Exchange>()
  for row in section.lines() {
    if row != "" and not row.starts_with("    ") { continue }  // It's a remark.
    shown = row.trim_prefix("    ")
    (first_word, rest) = shown.cut(' ')
    if first_word.strip_suffix(">") is some(sender) and rest is some(line) {
      exchanges.push(Exchange { sender, line })
    } else if not exchanges.is_empty() {
      exchanges[exchanges.size - 1].answer.add("{shown}\n")
    }
  }

  exchanges
}

fn swap_invitation(text: Str, shown: Invitation, real: Invitation) -> Text {
  text.replace(shown.code, real.code).replace(shown.key, real.key)
}

test "the example in README.md runs as shown, but for the code and the key" with scenarios {
  exchanges = example()
  shown = read_invitation(exchanges[0].answer)
  with_server(() => {
    var real = copy shown
    for each in exchanges {
      discard_news([each.sender])
      answer = send(each.sender, swap_invitation(each.line, shown, real))
      if each.line == "open" { real = read_invitation(answer) }
      expect answer != "" and not answer.starts_with("!")
      if not each.answer.is_blank() {
        expect answer.trim_end() == swap_invitation(each.answer, shown, real).trim_end()
      }
    }
  })
}
