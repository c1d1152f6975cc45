// The opening page: a picture of the village, who lives there, and how the game goes.
import ../art/people { Pim, Villager }
import ../art/places { Countryside, Landmark, Sky, Tree }
import ../art/things { At, Cow, Duck, Thing }
import ../rules/village { Person }
import ../words/phrases { capitalized }

table habit(person: Person) -> Str {
  :baker => "Wants butter in her hands by ten. She packs the bowl and the eggs, if she can find them."
  :pell  => "Lends butter, but only after her blue bowl has been returned."
  :dunn  => "Lends nothing, but swaps his butter for eggs."
  :quill => "Lends whatever he has, unless he has lost something and wants it found."
}

pub view VillageGuide() {
  <article class="guide">
    <div class="cover sky-fair">
      <p>"Pim, the baker’s apprentice, does " <em>"precisely"</em> " what he’s told."</p>
      <Street/>
    </div>
    <dl>
      for person in Person.all {
        <div><dt>{capitalized(person.label)}</dt><dd>{habit(person)}</dd></div>
      }
    </dl>
    <ol>
      <li>
        <h3>"Write one errand"</h3>
        "It has to serve for ten different mornings. When a card fails, Pim gives up, unless it’s in a "
        <b>"Try these"</b> " group that has another choice."
      </li>
      <li>
        <h3>"Send him out"</h3>
        "He leaves at seven and can follow a signpost. Apart from that, he knows only what he has seen or been told that morning."
      </li>
      <li>
        <h3>"Read what happened"</h3>
        "Beside anything absurd, you’ll find the card that caused it. Mend the errand until all ten mornings end in butter, and no nonsense."
      </li>
    </ol>
  </article>
}

view Street() {
  <svg
    class="ink"
    viewBox="-440 -185 880 215"
    role="img"
    aria-label="The village street, with each neighbor at their door"
  >
    <At x={380} y={5}><Sky weather={:fair}/></At>
    <Countryside/>
    <At x={5} y={-24} size={0.8}><Tree/></At>
    for at, person in Person.all key person {
      <At x={at * 220 - 360}>
        <At x={0} y={-14}><Landmark place={person.home}/></At>
        <At x={0} y={4} is_flipped={person == :baker}>
          <Villager
            person={person}
            pose={if person == :baker { :knocking } else { :standing }}
            mood={if person == :pell { :cross } else { :glad }}
          />
        </At>
      </At>
    }
    <At x={178} y={-4} size={0.8}><Cow/></At>
    <At x={385} y={8}><Thing kind={:goat}/></At>
    <At x={-20} y={16} size={0.7}><Duck/></At>
    <At x={-232} y={12}><Pim pose={:walking} basket={[:eggs, :bowl]}/></At>
  </svg>
}
