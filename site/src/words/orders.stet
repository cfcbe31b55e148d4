// Each commission as its client wrote it. The terms say exactly what the judge looks for.
import ../rules/commissions { Commission }

pub data Order { client: Text, letter: Text, terms: Text, hint: Text, thanks: Text }

pub fn order_for(commission: Commission) -> Order {
  match commission {
    :double_sunrise => Order {
      client: "A painter",
      letter: "The dawn is always over before I've mixed the pink. Might I have it twice?",
      terms: "The sun rises, sets and rises again on the same horizon, all within 26 weeks.",
      hint: "Move the cottage until the pink stretch in its sky lies across the eastern horizon, which is 06:00 on the sundial.",
      thanks: "I got the pink on the second go!",
    }
    :two_dawns => Order {
      client: "A baker",
      letter: "I bake at every dawn, and I've flour for two batches a year.",
      terms: "Each of the three years has exactly two sunrises.",
      hint: "Going once round the star cancels one turn of the spin. So spin once more than the dawns that you want.",
      thanks: "Six batches, and not a crumb to spare.",
    }
    :lingering_noon => Order {
      client: "A cat",
      letter: "The warm patch under the skylight keeps moving. See to it.",
      terms: "One unbroken noon (11:00 to 13:00) fills at least 40% of a day, from sunrise to sunset.",
      hint: "Make the pink stretch very short, so that the sun only hesitates. Then move the cottage to put it straight overhead.",
      thanks: "Adequate.",
    }
    :western_dawn => Order {
      client: "A suitor",
      letter: "She says that she'll marry me when the sun rises in the west.",
      terms: "Every year has a sunrise, and every sunrise is in the west.",
      hint: "What would the sun do if the planet didn't spin at all?",
      thanks: "She laughed so much that she said yes.",
    }
    :shy_sun => Order {
      client: "A fern grower",
      letter: "My ferns like the sun to look in, but never to loom.",
      terms: "Every year has a sunrise, but it's never noon (11:00 to 13:00).",
      hint: "At one turn a year, a stretched orbit only rocks the sun to and fro. Have it rock near a horizon.",
      thanks: "Not one frond was scorched.",
    }
    :endless_day => Order {
      client: "A child",
      letter: "I have to go to bed at sunset. I've saved up thirty crowns.",
      terms: "The sun rises in the first year, and then stays up to the end of the third.",
      hint: "Make the orbit round, spin just over once a year, and start shortly before dawn.",
      thanks: "I'm not even tired.",
    }
    :three_noons => Order {
      client: "An innkeeper",
      letter: "Lunch is served at noon, and lunch is where the money is.",
      terms: "Noon (11:00 to 13:00) comes and goes at least three times between a sunrise and the next sunset.",
      hint: "The sun has to pass 13:00, go back beyond 11:00, and come on again. A longer, thinner orbit swings it further.",
      thanks: "We ran out of soup.",
    }
    :encore => Order {
      client: "An opera singer",
      letter: "I never enter or leave only once. Why should the sun?",
      terms: "A day opens with a double sunrise and closes with a double sunset, each within 26 weeks.",
      hint: "This really happens on Mercury, which spins three times in every two of its years.",
      thanks: "Bravo! And again, bravo!",
    }
  }
}
