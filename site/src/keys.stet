// The keyboard's shortcuts.
import widgets/shortcuts { Command, Listener }
import ./desk
import ./rules/link { Verdict }

pub type Action = rule(Verdict) | withdraw | next_case

pub const commands: List<Command<Action>> = [
  Command { id: :rule(:comparable), label: "Rule it comparable", keys: "1" },
  Command { id: :rule(:quantity), label: "Rule it a quantity change", keys: "2" },
  Command { id: :rule(:different), label: "Rule it too different", keys: "3" },
  Command { id: :withdraw, label: "Withdraw the verdict", keys: "0" },
  Command { id: :next_case, label: "Go to the next case", keys: "n" },
]

var listener = Listener()

// A key does only what a button that's on the screen could do.
pub fn press(key: KeyEvent) {
  if desk.screen != :cases or not desk.is_open { return }
  pair = desk.current else return
  pressed = @listener.press(key, commands) else return
  match pressed {
    :rule(verdict) => if desk.month.link_if(pair.item, verdict) is not none {
      desk.rule(pair.item, verdict)
    }
    :withdraw => desk.rule(pair.item, none)
    :next_case => desk.show_next_case()
  }
}
