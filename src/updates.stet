// Applies the `result` and `undo` lines that --follow reads, once the file has been read.
import ./bracket { Win }
import ./mistakes { Problem, mistake, on_line }
import ./playoff { Playoff }
import ./roster { find_opponents, is_named_by }
import ./splitting
import ./statements { Beats }

pub type News = entered(Win) | undone(Win)

// Returns what the line changed, if anything.
pub fn enter_line(edit under_way: Playoff, line: Int, text: [u8]) -> News? {
  // A line that's refused or isn't news changes nothing.
  claim if fails or result is none { identical(under_way, old under_way) }
  claim if succeeds and result is some(:entered(win)) {
    under_way.has(win) and under_way.has_moved_on(old under_way, win)
  }

  claim if succeeds and result is some(:undone(win)) {
    under_way.has_taken_back(old under_way, win)
  }

  // A result's line is refused or entered, and never passed over. If it's new, it's returned.
  claim if succeeds and statements.parse_update(text) returns some(:result(beats)) {
    win = find_opponents(under_way.teams, beats)
    under_way.has(win) and result == if (old under_way).has(win) { none } else { News.entered(win) }
  }

  // An undo's line is refused, or else it takes back the result that it names.
  claim if succeeds and statements.parse_update(text) returns some(:undo(beats)) {
    result is some(:undone(win)) and is_named_by(beats, under_way.teams, win)
  }

  beats = match try on_line(line, () => statements.parse_update(text)) {
    :result(beats) => beats
    :undo(beats) => return :undone(on_line(line, () => undo(edit under_way, beats)))
  }

  win = on_line(line, () => find_opponents(under_way.teams, beats))
  if under_way.has(win) { return none }
  under_way.enter(win) catch refusal { fail Problem { line, message: refusal.reason } }
  :entered(win)
}

fn undo(edit under_way: Playoff, beats: Beats) -> Win {
  // An undo only names a result, so with one team twice it gets "no such result" like any other
  // that wasn't entered. `find_opponents` would give it another message.
  win = roster.find_teams(under_way.teams, beats)
  under_way.undo(win) catch refusal {
    :needed_by(later) = refusal else fail mistake("no such result")
    words = under_way.teams.map(team => splitting.as_word(team.name))
    games = later.map(each => "{words[each.winner]} beats {words[each.loser]}")
    fail mistake("later results depend on that one, so first undo {games.join(", then ")}")
  }

  win
}
