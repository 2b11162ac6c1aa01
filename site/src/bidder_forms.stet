// The dialogs in which the team names a bidder.
import editing { Draft }
import router
import ../../share/firm { Firm }
import ../../src/bidders { Bidder }
import ./form_dialog { form_id, FormDialog }
import ./layout { Field }

pub view NewBidderDialog(on.close) {
  var draft = Draft<Firm>.blank()

  <FormDialog aria-label="New bidder" on.close={on.close()}>
    <form
      id={form_id}
      edits={edit @draft}
      key={1}
      on.submit={
        id = await Server.bidders.add(form)
        form.reset()
        router.push("/bidders/{id}")
      }
    >
      <h2>"New bidder"</h2>
      <FirmFields firm={edit @draft}/>
      <footer>
        <button type="button" on.click={on.close()}>"Cancel"</button>
        <button class="primary">"Add to the sale"</button>
      </footer>
    </form>
  </FormDialog>
}

pub view RenameBidderDialog(bidder: Bidder, on.close) {
  var draft = Draft.of(bidder.firm)

  <FormDialog aria-label="Rename this bidder" on.close={on.close()}>
    <form
      id={form_id}
      edits={edit @draft}
      key={bidder.id}
      on.submit={
        await Server.bidders.rename(bidder.id, form)
        await on.close()
      }
    >
      <h2>"Rename this bidder"</h2>
      <FirmFields firm={edit @draft}/>
      <footer>
        <button type="button" on.click={on.close()}>"Cancel"</button>
        <button class="primary">"Save"</button>
      </footer>
    </form>
  </FormDialog>
}

view FirmFields(edit firm: Draft<Firm>) {
  <Field label="Firm" value={edit @firm.name} placeholder="Halcyon Aviation Capital"/>
  <Field label="Short name" value={edit @firm.short_name} placeholder="Halcyon"/>
}
