// Explains how the page counts, and what it promises.
import widgets/dialog
import ../rules/house { RoomType }
import ../rules/swaps { most_moves }
import ./gap_list { CauseBadge }
import ./words

pub view About(on.close) {
  lowest = RoomType.all.map(it => words.euros(it.rate))

  <dialog.Dialog class="about" aria-label="How it works" on.close={on.close()}>
    <h2 tabindex="-1" autofocus>"How it works"</h2>
    <p>
      "Every room-night is sold, closed, stranded or open for sale. An empty night is "
      <b>"stranded"</b>
      " if no stay that meets the minimum could take it in. It's counted at its list price, which "
      "starts at {words.listed(lowest)} for the three types of room, so the total is the most that "
      "those nights could have earned."
    </p>
    <h3>"Each gap gets the first cause that fits"</h3>
    <dl>
      <dt><CauseBadge cause={:assignment}/></dt>
      <dd>
        "Moving a guest between its room and an equivalent one, and swapping back whoever is in the "
        "way, would have closed it in {most_moves} moves or fewer, without stranding its nights "
        "elsewhere."
      </dd>
      <dt><CauseBadge cause={:source}/></dt>
      <dd>
        "It's a lone empty night, and the later of the bookings on either side came from an agency "
        "or a tour operator, whose dates the house has no say in."
      </dd>
      <dt><CauseBadge cause={:minimum}/></dt>
      <dd>
        "It's any other gap. Shuffles among three rooms or more aren't tried, and might close a few "
        "of these."
      </dd>
    </dl>
    <h3>"What a shuffle promises"</h3>
    <p>
      "It never splits a stay, double-books a room, changes anyone's type of room, or moves a guest "
      "who chose theirs. It has the benefit of hindsight, and keeps every stay of the year. Each gap "
      "and each inquiry is judged by itself, so making one shuffle can rule out another."
    </p>
    <h3>"What a plan is"</h3>
    <p>
      "The Plan tab books inquiries and moves guests all at once, with the same promises, and only "
      "touches those who arrive in the period that you choose. The best plan wins the most money, "
      "then strands the least, then moves the fewest guests. Without “Also close gaps”, fewer moves "
      "come before less stranded money. If a period is too crowded to search, you're told so, and "
      "never offered a lesser plan."
    </p>
    <footer><button on.click={on.close()}>"Close"</button></footer>
  </dialog.Dialog>
}
