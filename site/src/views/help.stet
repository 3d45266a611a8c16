import ../art/cow { Portrait }
import ../rules/bonds { most_hearts }
import ../rules/cows { Cow }
import ../rules/game { grazing_hearts, grooming_hearts, stall_hearts }
import ../rules/resting { favorite_ground_worth }

pub view Help() {
  <Lesson cow={:duchess} title="Clear the road by Friday night">
    "The carts come every day, and only a day that ends with no cow in the road wins. "
    "Carts always wait for a cow, and you can't push one. "
    "Whoever is asleep in the crossroads gets up only for company she likes."
  </Lesson>
  <Lesson cow={:fig} title="Each cow picks her own spot">
    "She scores every place: {favorite_ground_worth} for her favorite ground, 2 for the road, "
    "1 to 3 for shade, and her hearts for each cow who's already there. "
    "She moves if a place with room beats her own. The keenest goes first, and then they all "
    "think again, so one move can start another. Pick a cow to see her scores."
  </Lesson>
  <Lesson cow={:ember} title="You have one brush and one parasol">
    "Each lasts a day. A brushed cow wants to stay clean, so the two lanes and the ford are "
    "worth -1 to her, and not 2. That doesn't work on the crossroads."
  </Lesson>
  <Lesson cow={:agnes} title="Friendship takes time together">
    "A day in the same place adds {grazing_hearts} heart, or {grooming_hearts} if one of the pair "
    "was brushed and grooms the other. A night in one stall adds {stall_hearts}. "
    "Bonds stop at {most_hearts}, and they can pull a cow into the road too. "
    "They fade only on a summer's weekends."
  </Lesson>
  <Lesson cow={:custard} title="Keep one herd for a whole summer">
    "A summer, in Weeks, is five weeks with one herd that begins as strangers. After each of the "
    "first four, won or lost, Next week halves every friendship, rounding down. Days left over "
    "after a win add no hearts, and the stalls stay as they were on the last night played."
  </Lesson>
  <Lesson cow={:bramble} title="Each summer week is different">
    "Every Monday, one cow is in the crossroads. Apart from her, Bramble and Fig start at the "
    "ford, Custard and Gertie at Hay Lane, Ember at Mill Lane, and the rest on the green, or in "
    "the sandpit if the green is closed. A closed pasture can't be shaded all week, and no cow "
    "goes there or is tempted by it. Look above the map for your markets so far, and for who'll "
    "be in the crossroads and what will be closed next week."
  </Lesson>
  <Lesson cow={:gertie} title="A summer has one ribbon">
    "When the fifth week ends, five markets earn a blue ribbon, and three or four a red. Weeks "
    "shows your best. Hints aim only to win the present week, and a neglected herd may make one "
    "impossible."
  </Lesson>
  <Lesson cow={:hazel} title="You can always go back">
    "Undo on a summer's Monday morning returns to the end of the week before, and playing a week "
    "again keeps the weeks before it. The summer is saved beside your set or surprise week, so "
    "you can go between them. You're asked before either is thrown away unfinished."
  </Lesson>
}

view Lesson(cow: Cow, title: Str, children: view()) {
  <div class="lesson">
    <Portrait cow={cow}/>
    <div><h3>{title}</h3><p>children()</p></div>
  </div>
}
