// The manager's list of the follow-up visits that restaurants are waiting for.
import json { Json }
import server/http { Request, Staff }
import server/verbs { Verbs }
import ../state { database }
import ./paging { Listing, Paging, listing }
import ./visit_view { Place }

pub fn add_routes(edit router: http.Router<Text>) { router.read("GET /follow-ups", list) }

// `visit` is the one that's booked there now, if any is.
data FollowUpView is Json {
  restaurant: Place,
  due_at: Moment,
  is_due: Bool,
  promised_by: Text,
  visit: Text?,
}

fn list(_: Staff<Text>, request: Request, paging: Paging) -> Listing<FollowUpView> {
  now = Clock.now()
  database.read(request, state => {
    soonest_first = state.restaurants.all_by(it => it.follow_up)
    listing(soonest_first.page(paging.cursor, paging.limit, (id, restaurant) => {
      follow_up = restaurant.follow_up else panic("the index only has those with a follow-up")
      FollowUpView {
        restaurant: visit_view.place(id, restaurant.profile),
        due_at: follow_up.due_at,
        is_due: follow_up.due_at <= now,
        promised_by: follow_up.promised_by,
        visit: state.visits.find(it => it.booked_restaurant, id)?.0,
      }
    }))
  })
}
