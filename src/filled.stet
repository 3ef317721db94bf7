// A log, with a report on each of its empty slots that can't be missing, stale or untrue.
import ./last_week { LastWeek, Row }
import ./program_log { ProgramLog, Rule, Rules, breaks }
import ./songs { Song }

// A slot that was left empty. `ruled_out` says how many of its source's usable songs each rule
// blocked, most first. One song may be blocked by several rules.
pub data Gap { at: Int, usable_songs: Int, ruled_out: List<(Rule, Int)> }

pub type Filled {
  pub readonly log: ProgramLog,
  pub readonly gaps: List<Gap>,
  // For each slot, the songs that were tried before it was left empty.
  pub readonly tried: ProofOnly<List<List<Frozen<Song>>>>,
}
  claim @tried.size == @log.slots.size
  // The gaps are exactly the empty slots, each once and in order.
  claim every gap in @gaps { 0 <= gap.at < @log.slots.size and @log.slots[gap.at] is none }
  claim every at, slot in @log.slots {
    if slot is none {
      any gap in @gaps { gap.at == at }
    }
  }
  claim every later in 0..@gaps.size {
    every earlier in 0..later { @gaps[earlier].at < @gaps[later].at }
  }
  claim @gaps.size == @log.slots.count(slot => slot is none)
  claim every method { identical(@log.last_week, old @log.last_week) }
  // Each report is true of the slots that are before it now, whatever was changed on the way.
  claim every gap in @gaps {
    gap.is_true_of(@tried[gap.at], @log.last_week.rows, @log.slots[..gap.at], @log.rules)
  }

pub fn Filled.new(rules: Rules, last_week: Frozen<LastWeek>) -> Filled {
  claim result.log.rules == rules
    and identical(result.log.last_week, last_week)
    and result.log.slots.is_empty()

  Filled { log: ProgramLog(rules, last_week), gaps: [], tried: proof_only([]) }
}

// Puts the song in the next slot, unless that would break a rule.
pub fn Filled.try_add(edit self, song: Frozen<Song>) -> Bool {
  claim result == (old self).log.fits(song.value)
  claim @log.slots == if result { old @log.slots + [some(song)] } else { old @log.slots }
  claim @log.rules == old @log.rules and (old @tried).is_prefix_of(@tried)

  if not @log.try_add(song) { return false }
  @tried = proof_only(@tried + [[]])
  true
}

// Leaves the next slot empty, and reports the rules that kept each of these songs out of it.
pub fn Filled.leave_empty(edit self, blocked: [Frozen<Song>]) {
  proved require every song in blocked { not @log.fits(song.value) }
  claim @log.rules == old @log.rules and @log.slots == old @log.slots + [none]
  claim @tried == old @tried + [blocked]

  @gaps.push(gap_after(@log, blocked))
  @log.add_empty()
  @tried = proof_only(@tried + [blocked])
}

pub fn Filled.remove_last(edit self) {
  require not @log.slots.is_empty()
  claim @log.rules == old @log.rules and @log.slots == (old @log.slots)[..old @log.slots.size - 1]
  claim @tried.is_prefix_of(old @tried)

  if @log.slots[@log.slots.size - 1] is none { _ = @gaps.pop() }
  @log.remove_last()
  @tried = proof_only(@tried[..@tried.size - 1])
}

// Returns true if there are slots, and each is empty because it had no song to try.
pub fn Filled.lacks_usable_songs(self) -> Bool {
  claim result == not (@log.slots.is_empty() or @has_found_a_song())

  prove every gap in @gaps { gap.ruled_out.is_empty() == (gap.usable_songs == 0) } by {
    if gap.usable_songs > 0 {
      prove not @log.slots.is_empty() and @tried[gap.at].has(@tried[gap.at][0])
    }
  }

  not @log.slots.is_empty()
    and @log.slots.all(slot => slot is none)
    and @gaps.all(gap => gap.usable_songs == 0)
}

// Some slot has a song, or was blocked by a rule.
pub spec fn Filled.has_found_a_song(self) -> Bool {
  (any slot in @log.slots { slot is not none }) or any gap in @gaps { not gap.ruled_out.is_empty() }
}

fn gap_after(log: ProgramLog, blocked: [Frozen<Song>]) -> Gap {
  proved require every song in blocked { not log.fits(song.value) }
  claim result.at == log.slots.size
    and result.is_true_of(blocked, log.last_week.rows, log.slots, log.rules)

  var ruled_out = List<(Rule, Int)>()
  for rule in Rule.all {
    count = blocked.count(song => log.would_break(rule, song.value))
    if count > 0 { ruled_out.push((rule, count)) }
  }

  ruled_out.sort_by(((_, count)) => -count)
  Gap { at: log.slots.size, usable_songs: blocked.size, ruled_out }
}

// Each song that was tried breaks a rule that's named. Each rule that's named has the number of
// songs that break it, which isn't zero, and no other rule is broken.
pub spec fn Gap.is_true_of(
  self,
  tried: [Frozen<Song>],
  rows: [Row],
  earlier: [Frozen<Song>?],
  rules: Rules,
) -> Bool {
  @usable_songs == tried.size
    and (every song in tried {
      any rule: Rule { breaks(rule, rules, rows, earlier, song.value) }
    })
    and (every (rule, count) in @ruled_out {
      count > 0 and count == tried.count(song => breaks(rule, rules, rows, earlier, song.value))
    })
    and every rule: Rule {
      if any song in tried { breaks(rule, rules, rows, earlier, song.value) } {
        any (named, _) in @ruled_out { named == rule }
      }
    }
}
