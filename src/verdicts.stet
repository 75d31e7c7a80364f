// What it means for a forecast to be right. Nothing here runs.
part of forecast

// An entry without its chance.
pub spec data Finding { verdict: Verdict, subject: Int, detail: Int }

pub spec fn findings_in(entries: [Entry]) -> List<Finding> {
  entries.map(entry => Finding {
    verdict: entry.verdict,
    subject: entry.subject,
    detail: entry.detail,
  })
}

// What a section is about. It has the draws of each bracket that plays the round, and `homes` says
// where each team would host.
pub spec data Topic { kind: Kind, shape: Shape, brackets: List<List<Draw>>, homes: [u8; max_teams] }

pub spec fn Topic.event(self, subject: Int, detail: Int) -> rules.Event {
  match @kind {
    :matchups => :matchup(subject, detail)
    :byes | :conference_champions(_) | :champions => :bye(subject)
    :cities => :hosting(subject, detail, @homes)
  }
}

// What the rules say of an entry with these numbers.
pub spec fn Topic.verdict(self, subject: Int, detail: Int) -> Verdict {
  verdict_across(@event(subject, detail), @shape, @brackets)
}

pub spec fn Topic.agrees_with(self, findings: [Finding]) -> Bool {
  every found in findings { found.verdict == @verdict(found.subject, found.detail) }
}

pub spec fn Topic.mentions(self, findings: [Finding], subject: Int, detail: Int) -> Bool {
  any found in findings {
    found.subject == subject and match @kind {
      :matchups | :cities => found.detail == detail
      :byes | :conference_champions(_) | :champions => true
    }
  }
}

// Whether each verdict is the rules' own, and all that's left out is impossible.
pub spec fn Topic.is_told_by(self, findings: [Finding]) -> Bool {
  @agrees_with(findings) and every subject in 0..256, detail in Int(@kind == :cities)..256 {
    @verdict(subject, detail) == :impossible or @mentions(findings, subject, detail)
  }
}

pub spec fn Forecast.findings_of(self, section: Section) -> List<Finding> {
  if section.start <= section.end <= @entries.size {
    findings_in(@entries[section.start..section.end])
  } else {
    []
  }
}

pub spec fn topic_by_rules(kind: Kind, round: Int, under_way: Playoff, map: CityMap) -> Topic {
  homes = map.homes_in(round)
  if kind is :conference_champions(at)
      and round == under_way.rounds.size
      and under_way.conferences.get(at) is some(conference) {
    title = conference.round_count()
    return Topic {
      kind,
      shape: conference.shape(title),
      brackets: [conference.draws(title)],
      homes,
    }
  }

  Topic { kind, shape: under_way.shape(round), brackets: under_way.draws(round), homes }
}

// Whether a section says just what the rules and the results do. Win chances have no part in it.
pub spec fn is_true(
  findings: [Finding],
  kind: Kind,
  round: Int,
  under_way: Playoff,
  map: CityMap,
) -> Bool {
  opaque

  topic_by_rules(kind, round, under_way, map).is_told_by(findings)
}

pub spec fn is_needed(kind: Kind, round: Int, under_way: Playoff) -> Bool {
  match kind {
    :matchups | :cities => round < under_way.rounds.size
    :byes => round < under_way.rounds.size and under_way.shape(round).byes > 0
    :conference_champions(at) => round == under_way.rounds.size and at < under_way.conferences.size
    :champions => round == under_way.rounds.size
  }
}

pub spec fn Forecast.has_section(self, kind: Kind, round: Int) -> Bool {
  any section in @sections { section.kind == kind and section.round == round }
}

// Whether the rounds before `end` have all of their sections, and each of those is true.
pub spec fn Forecast.is_right_before(self, end: Int, under_way: Playoff, map: CityMap) -> Bool {
  (every section in @sections {
    section.round >= end
      or is_true(@findings_of(section), section.kind, section.round, under_way, map)
  })
    and every round in 0..end, kind: Kind {
      if is_needed(kind, round, under_way) { @has_section(kind, round) }
    }
}

pub spec fn Forecast.is_right(self, under_way: Playoff, map: CityMap) -> Bool {
  end = under_way.rounds.size + 1
  @is_right_before(end, under_way, map) and every section in @sections { section.round < end }
}

// What's certain comes first, what's impossible comes last, and otherwise the greater chance leads.
pub spec fn may_precede(a: Entry, b: Entry) -> Bool {
  if a.verdict == b.verdict { return a.chance >= b.chance }
  a.verdict == :certain or b.verdict == :impossible
}

pub spec fn is_likeliest_first(entries: [Entry], start: Int, end: Int) -> Bool {
  0 <= start and end <= entries.size and every later in start..end, earlier in start..later {
    may_precede(entries[earlier], entries[later])
  }
}
