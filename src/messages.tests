// Spoils each part of an instance, a candidate and an answer in turn. Whichever it is, the message
// has to lead the planner to it.
import json { Tree }
import ./answer
import ./fleet
import ./leaderboard { Leaderboard, Origin }
import ./samples { answer_92, costs_92, town, town_json }
import ./solver_output { SolverOutput }

type Document = instance | candidate | earlier_answer

fn Document.sample(self) -> Tree {
  source: Text = match self {
    // Twelve trucks, so that some numbers have two digits.
    :instance => town_json.replace(`{"capacity": 6}`, List.filled(11, `{"capacity": 6}`).join(","))
    :candidate => costs_92
    :earlier_answer => answer_92
  }

  json.parse(source).tree()
}

// Why this is refused or rejected, or none if it's accepted.
fn Document.reason(self, written: Tree) -> Text? {
  source = written.json()
  match self {
    :instance => _ = fleet.parse(source) catch e { return "{e}" }
    :earlier_answer => _ = answer.parse(source, town()) catch e {
      return "{e}".trim_prefix("doesn't hold an answer: ")
    }
    :candidate => {
      var board = Leaderboard.new(town()), output = SolverOutput.new(town())
      output.read(copy source.bytes, is_last: true, Origin { solver: "s", elapsed: 1s }, edit board)
      if output.tally.first_rejection is some(first) { return "{first.reason}" }
    }
  }

  none
}

// A value in a document. `owner` is what a planner calls the customer, truck or stop that it's in,
// and `field` leads to it from there.
data Part { path: List<Text> = [], owner: Text = "", field: Text = "", is_object: Bool = false }

fn Part.member(self, name: Str) -> Part {
  Part { path: @path + [name], owner: @owner, field: name }
}

fn Part.item(self, index: Int) -> Part {
  path = @path + ["{index}"]
  number = index + 1
  match @field {
    "customers" => Part { path, owner: "customer {number}" }
    "trucks" | "routes" => Part { path, owner: "truck {number}" }
    "stops" | "" => Part { path, owner: "{@owner}, stop {number}" }
    else => Part { path, field: "{@field}[{index}]" }  // The matrix is numbered from the depot's 0.
  }
}

// How a message about this part begins.
fn Part.lead(self) -> Text {
  (if @owner.is_empty() { "" } else { "{@owner}: " })
    + if @field.is_empty() { "" } else { "\"{@field}\": " }
}

fn parts_of(node: json.Node, part: Part = Part {}) -> List<Part> {
  var parts: List<Part> = [Part { ..part, is_object: node.value() is :object(_) }]
  match node.value() {
    :object(members) => for member in members {
      parts.append(parts_of(member.value, part.member(member.name)))
    }
    :list(items) => for index, item in items.list() {
      parts.append(parts_of(item, part.item(index)))
    }
    else => {}
  }

  parts
}

fn Document.reason_with(self, part: Part, take value: Tree) -> Text? {
  var written = @sample()
  expect written.put_at(part.path.map(step => step[..]), value)
  @reason(written)
}

test "a value of the wrong kind is reported where it is" {
  document = each(Document.all)
  for part in parts_of(document.sample().root()) {
    expect document.reason_with(part, :bool(true)) is some(reason)
      and reason.starts_with("{part.lead()}must be ")
  }
}

test "a null is reported where it is, with no advice" {
  document = each(Document.all)
  for part in parts_of(document.sample().root()) {
    // A truck that stays home has no times.
    if part.path is ["trucks", _, "leaves" | "returns"] { continue }
    expect document.reason_with(part, :null) == "{part.lead()}is null"
  }
}

test "a missing field is reported with whoever lacks it" {
  document = each(Document.all)
  for part in parts_of(document.sample().root()).filter(part => part.is_object) {
    reason = document.reason_with(part, json.parse("\{}").tree()) else "accepted"
    expect reason.starts_with("{part.lead()}\"") and reason.ends_with("\": is needed")
  }
}

test "an unknown field is reported with whoever has it, even if its name looks like a place" {
  name = each("note", "trucks[0]", "stops[0].x", "*")
  for part in parts_of(Document.instance.sample().root()).filter(part => part.is_object) {
    reason = Document.instance.reason_with(part.member(name), :null) else "accepted"
    expect reason.starts_with("{part.lead()}line 1: ") and reason.contains("isn't allowed here")
  }

  for part in parts_of(Document.earlier_answer.sample().root()).filter(part => part.is_object) {
    expect Document.earlier_answer.reason_with(part.member(name), :null)
      == "{part.lead()}has a field that no answer has: \"{name}\""
  }
}
