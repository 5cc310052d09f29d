// The pieces with which several screens show a request.
import ../../share/anniversary { each_year }
import ../../src/requests { Followed }
import ../../src/years { Year }

pub view YearList(years: List<Year>) {
  <ol class="years">
    for year in years {
      <li class.moved={year.moved_because is not none} class.is-provisional={year.is_provisional}>
        <span class="dates">{year.dates.in_words()}</span>
        match year.progress {
          :read => <span class="badge">"Read"</span>
          :being_read => <span class="badge success">"Being read"</span>
          :coming => {}
        }
        if year.dates.first.year != year.year { <span class="badge">"For {year.year}"</span> }
        if year.is_provisional { <i>"provisional"</i> }
        if year.moved_because is some(reason) { <small>"Moved. {reason}."</small> }
      </li>
    }
  </ol>
}

// Draws nothing for a promise that's being kept, since its dates say that.
pub view StatusNote(followed: Followed) {
  match followed.asked.status {
    :promised => {}
    :waiting => <p class="status warning">"Waiting for the guest master"</p>
    :released => <p class="status">"Released"</p>
    :declined => {
      <p class="status danger">"Declined"</p>
      if not followed.reply.is_blank() { <blockquote>{followed.reply}</blockquote> }
    }
  }
}

pub view NameCard(followed: Followed) {
  live asked = followed.asked

  <li class="card stack">
    <hgroup>
      <p class="rubric">{@asked.wording.intention.heading}</p>
      <h2><a href="/names/{@asked.id}">{@asked.wording.name}</a></h2>
      <p>{each_year(@asked.anniversary, @asked.days)}</p>
    </hgroup>
    <StatusNote followed={followed}/>
    <YearList years={followed.years.filter(it => it.progress is not :read)}/>
  </li>
}
