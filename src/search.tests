// What the team meets when a name is written in an unusual way, or a word only resembles one.
import calls { Seen }
import unicode
import server/scenarios
import ../share/firm { Firm }
import ./disclosures { mentions_ahead, room_of }
import ./main { play }
import ./sale { Sale, two_rivals }
import ./sheets { add_sheet }
import ./bidders
import ./releases

// Each firm has its short name first.
fn sale_with(firms: [(Str, Str)]) -> Sale {
  deal = two_rivals()
  for (short_name, name) in firms {
    _ = deal.lead.send(Server.bidders.add(Firm { name, short_name }))
  }

  deal
}

fn expect_refused(deal: Sale, body: Str) {
  sheet = add_sheet(deal.lead, deal.plane, "Cabin", body: body)
  forced = mentions_ahead(deal, sheet, [deal.tern])
  expect deal.lead.send(Server.releases.release(Seen.of(sheet), [deal.tern], forced)) fails e
    and e.message.starts_with("This sheet names")
  expect room_of(deal, deal.tern)[0].sheets.is_empty()
}

test "a draft is refused for a name in another width, letter style or Unicode form" with scenarios {
  play(() => {
    deal = sale_with([("ソラシド", "ソラシドエア"), ("대한항공", "대한항공")])
    for body in ["ｿﾗｼﾄﾞからの質問について", "As 𝐂𝐨𝐫𝐯𝐮𝐬 asked"] { expect_refused(deal, body) }
    for body in ["대한항공의 질문", "ソラシドから"] { expect_refused(deal, unicode.nfd(body)) }
  })
}

test "a bidder that was added in the decomposed form is found as it's typed" with scenarios {
  play(() => {
    decomposed = unicode.nfd("대한항공")
    expect_refused(sale_with([(decomposed, decomposed)]), "대한항공의 질문")
  })
}
