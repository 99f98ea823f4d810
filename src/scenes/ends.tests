// Ending a dated record never gives it a day, unless a coordinator asks to extend it (rule 6).
import json
import ../main { with_server }
import ../period { Period }
import ../decisions/samples { on, span }
import ./cast { Cast, Firm, add_cast, add_firm }
import ./requests { add_account, add_named, approve, assign, employ, end, extend, id_of, sign }
import ./stored { is_accepted }

with main

type Dated = approval | agreement | employment | address

// Adds a record of that kind for Mei or Startup, and returns its path.
fn Cast.add_dated(self, kind: Dated, during: Period) -> Text {
  Firm { id, signer, agreement, person, .. } = @startup
  match kind {
    :approval => "/approvals/{id_of(approve(signer, agreement, person, during))}"
    :employment => "/employments/{id_of(employ(@cora, person, id, during))}"
    :address => "/addresses/{id_of(assign(@cora, person, "mei@home.cn", during))}"
    :agreement => "/agreements/{id_of(sign(@cora, @project, "company", id, during: during))}"
  }
}

// The period of the record of that kind that's listed last.
fn Cast.last_period(self, kind: Dated) -> Period {
  (path, list) = match kind {
    :approval => ("/agreements/{@startup.agreement}/approvals", "items")
    :agreement => ("/agreements", "items")
    :employment => ("/people/{@startup.person}", "employments")
    :address => ("/people/{@startup.person}", "addresses")
  }

  reply = @cora.get(path)
  json.decode<Period>(reply.json_at("{list}.{reply.int_at("{list}.size") - 1}.period"))
}

test "a second withdrawal can't make an approval longer, so the signer adds a new one" {
  with_server(() => {
    cast = add_cast()
    signer = cast.startup.signer
    entry = "/approvals/{id_of(cast.approve_mei(signer))}"
    expect end(signer, entry, "2023-01-01").status() == 204

    for refusal in [end(signer, entry, "2024-01-01"), extend(signer, entry, "2024-01-01")] {
      expect refusal.status() == 409
      expect refusal.contains("2023-01-01") and refusal.contains("add a new approval")
    }

    expect cast.verdict() == "uncovered"
    expect end(signer, entry, "2023-01-01").status() == 204
    expect cast.approve_mei(signer, "2023-01-01").status() == 201
    expect cast.verdict() == "cleared"
  })
}

test "an agreement, an employment or an address is only made longer on purpose" {
  kind = each("agreement", "employment", "address")
  with_server(() => {
    cast = add_cast()
    (record, meanwhile) = match kind {
      "agreement" => ("/agreements/{cast.startup.agreement}", "uncovered")
      "employment" => ("/employments/{cast.startup.employment}", "ambiguous")
      else => ("/addresses/{cast.startup.address}", "ambiguous")
    }

    _ = id_of(cast.approve_mei(cast.startup.signer))
    expect end(cast.cora, record, "2023-01-01").status() == 204

    refusal = end(cast.cora, record, "2024-01-01")
    expect refusal.status() == 409
    expect refusal.contains("2023-01-01") and refusal.text_at("error").contains(`"extend": true`)
    expect cast.verdict() == meanwhile

    expect extend(cast.cora, record, "2024-01-01").status() == 204
    expect cast.verdict() == "cleared"
  })
}

test "an end moves to any day from the start, but only later if a coordinator asks to extend" {
  (kind, asks_to_extend) = (each(Dated.all), each(false, true))
  with_server(() => {
    cast = add_cast()
    client = if kind == :approval { cast.startup.signer } else { cast.cora }
    may_grow = asks_to_extend and kind != :approval

    // Each record starts on 2 January of a year of its own, and is sent one day of that month.
    var year = 2020
    for present_end in [some(2), some(4), none] {
      for day in reverse 1..=5 {
        year += 1
        before = Period {
          starts_on: on("{year}-01-02"),
          ends_before: present_end.map(last => on("{year}-01-0{last}")),
        }

        record = cast.add_dated(kind, before)
        wanted = "{year}-01-0{day}"
        reply = if asks_to_extend {
          extend(client, record, wanted)
        } else {
          end(client, record, wanted)
        }

        gains_a_day = present_end is some(last) and last < day
        status = if day < 2 { 400 } else if gains_a_day and not may_grow { 409 } else { 204 }
        expect reply.status() == status
        expect cast.last_period(kind)
          == if status == 204 { span("{year}-01-02", wanted) } else { before }
      }
    }
  })
}

test "the database lets an approval or an agreement be ended, and nothing else" {
  with_server(() => {
    cora = add_account("cora", "coordinator")
    project = add_named(cora, "/projects", "Kernel")
    (firm, rival) = (add_firm(cora, project, "foundry"), add_firm(cora, project, "rival"))
    _ = id_of(approve(firm.signer, firm.agreement, firm.person))
    expect not is_accepted("delete from approval")
    expect not is_accepted("update approval set ends_before = '2024-01-01'")
    expect is_accepted(
      "update approval set ends_before = '2024-01-01', ended_by = {firm.signer_id}"
    )
    expect is_accepted("update agreement set ends_before = '2024-01-01'")

    expect not is_accepted("update approval set ends_before = '2024-01-02'")
    expect not is_accepted("update approval set ends_before = null")
    expect not is_accepted("update approval set person_id = {rival.person}")
    expect not is_accepted("update approval set starts_on = '2010-01-01'")
    expect not is_accepted("update agreement set ends_before = null")
    expect not is_accepted(
      "update agreement set company_id = {rival.id} where id = {firm.agreement}"
    )
    expect not is_accepted("update agreement set covers_before_acquisition = true")
    expect not is_accepted("delete from agreement where id = {rival.agreement}")
  })
}
