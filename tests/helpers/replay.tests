// Plays a list of fixes to a prompter, for a server that speaks each phrase at once.

import /prompter { Prompter }
import /src/fixes { Fix }
import /src/route { Route }
import /src/stories { Story }
import /src/voice { Phrase }

pub data Heard { second: Int, phrase: Phrase }

// `requests` has each second at which a new route was asked for.
pub data Replay { heard: List<Heard> = [], requests: List<Int> = [] }

pub fn replay(route: Route, fixes: [Fix], stories: [Story] = []) -> Replay {
  var prompter = Prompter.new(route, stories), played = Replay {}
  for fix in fixes {
    second = fix.time_ms / 1000
    update = prompter.update(fix)
    if update.needs_route { played.requests.push(second) }

    var next = update.phrase
    while next.take() is some(phrase) {
      next = prompter.finished(phrase.id)
      played.heard.push(Heard { second, phrase })
    }
  }

  played
}
