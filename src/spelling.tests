// However a name is retyped or pasted, it names the same plane or bidder.
import calls { Edit }
import server/scenarios
import ../share/firm { Firm }
import ./bidders
import ./helpers/accounts { signed_in }
import ./helpers/characters { chars_with, invisible_chars, with_inserted }
import ./helpers/steps { add_bidder, add_plane, edit_plane }
import ./main { play }

type Letters = as_they_are | lower_case | full_width

// These are few enough that the result fits in a registration.
type Few = List<(u8, u16)> where it.size <= 2

data Respelling { letters: Letters, spaces: Few, dashes: Few, hidden: Few }

fn Respelling.apply(self, name: Str) -> Text {
  var text = match @letters {
    :as_they_are => Text(name)
    :lower_case => name.lower_ascii()
    :full_width => name.bytes.map(it => "{Char.of(u32(it) + 0xfee0) else ' '}").join("")
  }

  text = with_inserted(text, chars_with(["White_Space"]), @spaces)
  text = with_inserted(text, chars_with(["Dash"]), @dashes)
  with_inserted(text, invisible_chars(), @hidden)
}

test "no respelling of a registration lists its plane again" (respelling: Respelling)
    with scenarios {
  play(() => {
    lead = signed_in("admin")
    _ = add_plane(lead, "EI-GXA")
    expect add_plane(lead, respelling.apply("EIGXA")) fails e
      and e.message == "EI-GXA is already in the sale."

    other = add_plane(lead, respelling.apply("EIGXB"))
    expect edit_plane(
      lead,
      other,
      it => it.aircraft.registration = respelling.apply("EI-GXA"),
    ) fails e and e.message == "EI-GXA is already in the sale."
  })
}

test "no respelling of either name makes a second bidder" (respelling: Respelling) with scenarios {
  play(() => {
    lead = signed_in("admin")
    _ = add_bidder(lead, "Tern")
    tarn = Firm { name: respelling.apply("TarnAviation"), short_name: respelling.apply("Tarn") }
    (twin, reason) = each(
      (
        Firm { ..tarn, name: respelling.apply("TernAviation") },
        "Tern Aviation is already a bidder.",
      ),
      (
        Firm { ..tarn, short_name: respelling.apply("Tern") },
        "That's the short name of Tern Aviation.",
      ),
    )

    expect lead.send(Server.bidders.add(twin)) fails e and e.message == reason
    other = lead.send(Server.bidders.add(tarn))
    expect lead.send(Server.bidders.rename(other, Edit.of(tarn, twin))) fails e
      and e.message == reason
  })
}
