# Notes

## Open questions about the spec
- **When will "no usable open one do"?** Both readings are applied. An open bottle of a wine, in any
  vintage that may be offered, is used before a new one of that wine. And new bottles only take the
  places in a lineup that open ones can't fill. A lineup has three places unless the manager says
  otherwise, so one open bottle may be joined by two new ones. With a `lineup_size` of 1, nothing is
  opened while anything open can be poured.
- **Is a decline final?** It's taken to be, and to cover one vintage of one wine. Nobody can undo
  one, though the restaurant may still order that vintage.
- **What is a sale?** It's taken to be a visit that ends with an order.
- **Where are the restaurants?** The spec has no territories or travel times, so every
  representative may be sent to any restaurant, and distance plays no part.

## What must always hold
1. I'm never told to pour from a bottle that's past its keeping time.
2. I'm never told to pour a vintage that this restaurant has declined.
3. I never open a new bottle when one of my open ones would do.
4. Every milliliter of every opened bottle is poured, remaining or discarded, and no record of it is
   ever changed or lost.
5. Two of us are never sent to the same restaurant at once.
6. Only the manager sets up wines, restaurants and people, and no other representative can see or
   use my bottles and visits.
