import ../art/cow { Portrait }
import ../rules/bonds { most_hearts }
import ../rules/cows { Cow }
import ../rules/game { grazing_hearts, grooming_hearts, stall_hearts }
import ../rules/resting { favorite_ground_worth }

pub view Help() {
  <Lesson cow={:duchess} title="Clear the road by Friday night">
    "The carts come every day, and only a day that ends with no cow in the road wins. "
    "Carts always wait for a cow, and you can't push one. "
    "Whoever is asleep in the crossroads gets up only for company she likes."
  </Lesson>
  <Lesson cow={:fig} title="Each cow picks her own spot">
    "She scores every place: {favorite_ground_worth} for her favorite ground, 2 for the road, "
    "1 to 3 for shade, and her hearts for each cow who's already there. "
    "She moves if a place with room beats her own. The keenest goes first, and then they all "
    "think again, so one move can start another. Pick a cow to see her scores."
  </Lesson>
  <Lesson cow={:ember} title="You have one brush and one parasol">
    "Each lasts a day. A brushed cow wants to stay clean, so the two lanes and the ford are "
    "worth -1 to her, and not 2. That doesn't work on the crossroads."
  </Lesson>
  <Lesson cow={:agnes} title="Friendship takes time together">
    "A day in the same place adds {grazing_hearts} heart, or {grooming_hearts} if one of the pair "
    "was brushed and grooms the other. A night in one stall adds {stall_hearts}. "
    "Bonds stop at {most_hearts} and never fade, and they can pull a cow into the road too."
  </Lesson>
}

view Lesson(cow: Cow, title: Str, children: view()) {
  <div class="lesson">
    <Portrait cow={cow}/>
    <div><h3>{title}</h3><p>children()</p></div>
  </div>
}
