// Words the forecast for an installer.
import printf
import ./ceilings { Level }
import ./events { Change }
import ./forecast { Confidence, Finding, Outlook }
import ./heap { Code, Line }
import ./ledger { Entry, Frequency }
import ./season { Season }
import ./walk { Program, Source }

const all_clear = "No collection appears to grow without bound."

pub fn write(sources: [Source], program: Program, season: Season, findings: [Finding]) -> Text {
  lines = report_lines(sources, program, season, findings)

  // The artist's files may hold anything, including a terminal's escape codes.
  lines.map(line => printf.replace_control_chars(line)).join("\n").trim_end() + "\n"
}

fn report_lines(
  sources: [Source],
  program: Program,
  season: Season,
  findings: [Finding],
) -> List<Text> {
  // No line says that nothing grows unless that's so, whatever the program's names and lines are.
  claim result.has(all_clear) == not findings.any(finding => finding.outlook.is_growth())
  claim every at, finding in forecast.rank(findings) { result.has(heading(sources, at, finding)) }
  claim every finding in forecast.level(findings) { result.has(level_line(sources, finding)) }

  var lines: List<Text> = [
    "Main loop: {program.main_loops().map(line => locate(sources, line)).join(", ")}",
    "From {season.opens} through {season.closes}: {season.days().with_noun("day")}, "
      + "{season.frames().with_noun("frame")}, {season.visitors().with_noun("visitor")}"
      + describe_restart(season),
    "",
  ]

  lines += ranking(sources, season, forecast.rank(findings))
  lines += forecast.level(findings).map(finding => level_line(sources, finding))
  bounded = findings.filter(finding => finding.outlook is :bounded)
  if not bounded.is_empty() {
    lines.push("Bounded: {Set.of(bounded.map(finding => finding.subject.name)).keys().join(", ")}")
  }

  lines + blind_spots(sources, program)
}

fn ranking(sources: [Source], season: Season, ranked: [Finding]) -> List<Text> {
  claim result.has(all_clear) == ranked.is_empty()
  claim every at, finding in ranked { result.has(heading(sources, at, finding)) }

  if ranked.is_empty() { return [all_clear, ""] }
  var lines = List<Text>()
  for at, finding in ranked {
    invariant not lines.has(all_clear)

    lines.push(heading(sources, at, finding))
    for detail in details(sources, season, finding) { lines.push("   {detail}") }
    lines.push("")
  }

  lines
}

fn heading(sources: [Source], at: Size, finding: Finding) -> Text {
  claim result != all_clear

  "{at + 1}. {introduce(sources, finding)}"
}

fn level_line(sources: [Source], finding: Finding) -> Text {
  claim result != all_clear

  :levels_off(level) = finding.outlook else panic("only those that level off are given")
  cause = if level.removed_at is some(line) { locate(sources, line) } else { "the restart" }
  "Levels off: {introduce(sources, finding)} at {describe_level(level)}, by {cause}"
}

fn introduce(sources: [Source], finding: Finding) -> Text {
  subject = finding.subject
  kind = subject.kind?.name else "loaded"
  "{subject.name} ({kind}, {locate(sources, subject.made_at)})"
}

fn details(sources: [Source], season: Season, finding: Finding) -> List<Text> {
  var lines: List<Text> = [describe_outlook(finding.outlook, season)]
  lines += finding.entries.map(entry => describe_entry(sources, entry))
  if finding.entries.any(entry => entry.change is :remove | :reset and not is_steady(entry)) {
    lines.push("What's taken out only sometimes is set only against what's added along with it.")
  }

  lines
}

// Where growth could be hiding.
fn blind_spots(sources: [Source], program: Program) -> List<Text> {
  claim not result.has(all_clear)

  var lines = List<Text>(), unread = Set<Text>()
  for each in program.unweighed {
    lines.push("Not weighed: {each.name} ({locate(sources, each.first_addition)})")
  }

  for file, source in sources {
    unread.extend(source.tree.imports.filter(name => walk.find_module(sources, name) is none))
    for index, function in source.tree.functions {
      if function.may_add and not program.reached.has(Code { file, index }) {
        at = locate(sources, Line { file, number: function.line })
        lines.push("Not checked, since nothing was seen to call it: {function.name} ({at})")
      }
    }
  }

  if not unread.is_empty() {
    lines.push("Imported but not read: {unread.keys().join(", ")}")
  }

  lines
}

fn is_steady(entry: Entry) -> Bool { entry.frequency is :every_frame | :once_large }

fn locate(sources: [Source], line: Line) -> Text { "{sources[line.file].path}:{line.number}" }

fn describe_restart(season: Season) -> Text {
  days = season.restart else return ""
  if days == 1 { ", restarted every day" } else { ", restarted every {days.with_noun("day")}" }
}

fn describe_outlook(outlook: Outlook, season: Season) -> Text {
  match outlook {
    :bounded => "bounded"
    :levels_off(level) => describe_level(level)
    :beyond_counting => "more items at closing than can be counted"
    :grows(projection) => {
      daily = projection.gain.ceil_div(season.days())
      "{hedge(projection.confidence)} {projection.at_closing.with_noun("item")} at closing, "
        + "gaining {daily.with_commas()} a day"
    }
  }
}

fn describe_level(level: Level) -> Text {
  "{hedge(if level.is_open_ended { :at_least } else { :at_most })} {level.ceiling.with_noun("item")}"
}

table hedge(confidence: Confidence) -> Str {
  :about    => "about"
  :at_most  => "up to"
  :at_least => "perhaps more than"
}

fn describe_entry(sources: [Source], entry: Entry) -> Text {
  code = sources[entry.line.file].tree.lines[entry.line.number - 1].trim()
  "{locate(sources, entry.line)} {verb(entry.change)} {adverb(entry.frequency)}: {code}"
}

table verb(change: Change) -> Str {
  :add       => "adds"
  :overwrite => "writes a fixed key"
  :remove    => "removes"
  :reset     => "resets"
}

table adverb(frequency: Frequency) -> Str {
  :every_frame      => "every frame"
  :once_large       => "once it's large"
  :most_frames      => "on most frames"
  :at_intervals     => "at intervals"
  :for_each_visitor => "for each visitor"
  :sometimes        => "only sometimes"
  :only_while_small => "only while it's small"
}
