import calls { Seen }
import server/scenarios { checkpoint, Checkpoint, last_as_reply, wait }
import ./main { play }
import ./people { id_of, person_at }
import ./releases
import ./sale { Sale }

fn mail_counts(since: Checkpoint, names: [Str]) -> List<Int> {
  wait(1m)
  names.map(name => Int(since.outgoing_calls("MAIL {name}@example.com").size))
}

test "only the people who have something new to read are mailed, once" with scenarios {
  play(() => {
    deal = Sale()
    for name in ["tia", "ted", "gone"] { _ = person_at(deal.tern, name) }
    _ = person_at(deal.corvus, "cy")
    deal.lead.send(Server.people.set_disabled(id_of(deal.lead, "gone"), true))

    at_first = checkpoint()
    deal.release(deal.engines, [deal.tern])
    expect mail_counts(at_first, ["tia", "ted", "gone", "cy"]) == [1, 1, 0, 0]
    body = last_as_reply(at_first.outgoing_calls("MAIL tia@example.com")).body
    expect body.contains("https://app.example/room") and not body.contains("Engines")

    deal.release(deal.lease, [deal.tern])
    wait(1m)
    later = checkpoint()
    deal.release(deal.engines, [deal.tern])
    deal.lead.send(Server.releases.even_out(Seen.of(deal.outlook().remedy)))
    expect mail_counts(later, ["tia", "cy"]) == [0, 1]
  })
}
