// Who is working on a wedding. This is where the planner adds suppliers and invites them.
import icons { Icon }
import ../../src/invitations
import ../../src/team
import ../../src/weddings
import ./layout { Field }
import ./seat_card { SeatCard }
import ./wedding_layout { WeddingHeader, WeddingLayout }

view TeamScreen(wedding_id: Text) at "/weddings/{wedding_id}/team" in WeddingLayout {
  live day = await Server.weddings.day(wedding_id)
  live links = await Server.invitations.links(wedding_id)

  <title>"Team for {@day.details.couple}"</title>
  <WeddingHeader day={@day}/>
  <div class="cards">
    for seat in @day.team {
      <SeatCard
        day={@day}
        seat={seat}
        code={@links.first_where(link => link.seat == seat.id)?.code}
      />
    }
    if @day.is_planner { <NewSeatForm wedding_id={wedding_id}/> }
  </div>
}

view NewSeatForm(wedding_id: Str) {
  <form
    class="card new-seat"
    on.submit={
      _ = await Server.team.add_seat(wedding_id, form)
      form.reset()
    }
  >
    <Field
      label="New supplier"
      name="name"
      placeholder="Caterer, Photographer, Band…"
      required
      autocomplete="off"
    />
    <button class="primary"><Icon name={icons.plus}/>"Add supplier"</button>
  </form>
}
