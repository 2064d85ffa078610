// Keeps a mistyped name from starting a deduction, which everyone would then be charged.
import ./failures { Refused }
import ./terms { Change, Terms }

pub spec fn starts(changes: [Change], name: Str) -> Bool {
  any change in changes { change is :new_deduction(started, _, _) and started == name }
}

// A deduction's first rule has to say `new`, and no later one may.
pub fn refuse_wrong_start(terms: Terms, changes: [Change]) {
  claim if succeeds {
    every change in changes {
      if change is :deduction(name, _, _) { terms.has_deduction(name) or starts(changes, name) }
    }
  }

  var started = Set<Text>()
  for change in changes {
    invariant every name in started { starts(changes, name) }

    match change {
      :new_deduction(name, _, _) => {
        if terms.has_deduction(name) or started.has(name) {
          fail Refused { message: "there's already a deduction {name}" }
        }

        started.add(name)
      }
      :deduction(name, _, _) if not terms.has_deduction(name) and not started.has(name) => {
        fail Refused {
          message: "there's no deduction {name}: write \"new deduction\" to start one",
        }
      }
      else => {}
    }
  }
}
