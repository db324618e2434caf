// Looks at a port call from the side of those who are sent things. Each registration is for a new
// recipient, who knows nothing of what went to anyone else under the same name.

import laytime { Alarms, Send, Terms, Trigger }
import runs
import ../helpers { hour, stopped }
import ./desk { FakeStore, Store, load, save }

type Name = Int where 0 <= it <= 1
type Hours = Int where 0 <= it <= 3

type Step = register(Name, Trigger) | remove(Name) | rain(Hours) | fire

port Post {
  send(recipient: Int, letter: Send)
}

shared type FakePost { letters: Map<Int, List<Send>> = Map() }

FakePost is Post {
  fn send(edit self, recipient: Int, letter: Send) {
    @letters.get_or_insert(recipient, []).push(letter)
  }
}

with Post = FakePost {}, Store = FakeStore {}

// Returns false if it's refused.
fn register(edit alarms: Alarms, name: Name, trigger: Trigger, recipient: Int) -> Bool {
  alarms.register(
    "{name}",
    trigger,
    _ => Post.send(recipient, :action),
    _ => Post.send(recipient, :correction),
  ) catch _ {
    return false
  }

  true
}

// Every trigger's time has passed by hour 100.
fn completed() -> Alarms {
  var alarms = Alarms.new(Terms { allowed: 3h, daily_rate: 24, cap: 5 })
  alarms.sheet.notice = hour(0)
  alarms.sheet.completion = hour(20)
  alarms
}

test "whoever is registered is sent the action, before any correction" (steps: List<Step>) {
  runs.keeping(() => {
    var alarms = completed(), recipients = Map<Name, Int>()
    for at, step in steps + [:fire] {
      match step {
        :register(name, trigger) => if register(edit alarms, name, trigger, at) {
          recipients[name] = at
        }
        :remove(name) => if recipients.swap_remove(name) is not none { alarms.remove("{name}") }
        :rain(hours) => alarms.sheet.log_stoppage("rain", stopped(0, hours))
        :fire => {
          alarms.fire_due(hour(100))
          for _, recipient in recipients {
            expect Post.letters.get(recipient) is some(letters)
              and letters[0] == :action
              and not letters[1..].has(:action)
          }
        }
      }
    }
  })
}

// After a restart, this desk may register anything, and it keeps no record of what it removed.
test "nothing more is sent under a name that's removed after it fired, whatever restarts follow" (
  steps: List<(Step, Bool)>,
) {
  runs.keeping(() => {
    var alarms = completed(), closed = Map<Name, List<Send>>()
    for (step, restarts) in steps {
      match step {
        :register(name, trigger) => _ = register(edit alarms, name, trigger, recipient: name)
        :remove(name) => if alarms.status("{name}") is not none {
          alarms.remove("{name}")
          if Post.letters.get(name) is some(letters) { closed[name] = letters }
        }
        :rain(hours) => alarms.sheet.log_stoppage("rain", stopped(0, hours))
        :fire => alarms.fire_due(hour(100))
      }

      if restarts {
        alarms.fire_due_saving(hour(100), save)
        alarms = Alarms.resume(load())
      }

      for name, letters in closed {
        expect Post.letters[name] == letters and alarms.status("{name}") is none
      }
    }
  })
}
