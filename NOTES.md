# Notes

## Open questions
The brief is silent on these. Each has the answer that the app gives today.

- **What becomes of meals that a family asked to have covered, when the gifts run out?** They stay on the order, and the family owes for them. The order form says so. Dropping them would change the count that packers see, and give the family away. The organizer can record a gift to make up the difference, or lower the order.
- **Is "one each before a second" counted by evening, or over the month?** By evening. When there isn't enough for a whole round, the households that had the fewest covered meals in the 30 days before go first, and then those that ordered first.
- **Which gift is the oldest?** The one that was given first, whenever it was confirmed. A gift is never used before the evening that it was given for.
- **How much may a giver learn?** The brief lets them see how many of their meals have been used. A packer who also gives could watch that number rise, and on an evening with very few orders could guess whose was covered. So the app shows no dates of use, and shows only the organizer how many gifts are waiting.
- **What is a household?** One account. The app can't tell if a family makes two, so the organizer should look over the People screen.

## Rules that always hold

### Who may see and do what
- **A visitor** can join or sign in, and sees nothing else.
- **A family** sees the evenings, and its own orders, gifts and bill. It places, changes and cancels its own orders until they close, and may give meals or ask for its own to be covered.
- **A packer** is also a family. They see each evening's names and meal counts, and tick orders off. They see nothing about gifts, requests or money but their own.
- **The organizer** is also a family and a packer. They see everything. Only they set up the kitchen, plan evenings, confirm gifts, record payments and give out roles.

### Privacy
- Only the organizer and the family itself can tell that an order was covered, or that the family asked.
- A giver sees how many of their meals have been used, and never by whom. A family never sees whose gift it had.

### Gifts
- A gift is only used once the organizer has confirmed that it's paid for.
- No gift meal is used twice, and every covered meal comes from a gift.
- Gifts are used oldest first.
- On each evening, every household that asked gets one covered meal before any gets a second, two before any gets a third, and so on.
- Nobody has more meals covered than they asked for, or asks for more than they ordered.
- A gift that isn't needed waits for a later evening. It never expires.
- A covered meal is never taken back, unless its evening is called off. Its gift then waits again.

### Orders
- A household has at most one order for an evening, and nobody else can place it or raise it.
- The kitchen never takes orders for more meals than it can cook.
- A family can't change its order once orders have closed. The organizer can still lower it, though not below what was covered.
- An evening's price doesn't change once someone has ordered.
- Nobody is charged for a covered meal, or for an evening that was called off.
