// The letters that are due to correspondents, to print and to mark as posted.
import icons { Icon }
import widgets/dialog
import widgets/toasts
import ../../share/anniversary { each_year }
import ../../share/correspondent { Correspondent }
import ../../share/dates
import ../../src/post { Item, Letter }
import ./layout { Shell }

view LettersScreen() at "/letters" in Shell {
  live due = await Server.post.due()

  // These may be on paper already, so they don't follow the book. Otherwise a letter could be
  // marked with dates that were never printed.
  var shown = @due
  var unmarked: List<Letter> = []
  var printing_only: Text? = none

  fn print(take only: Text?) {
    @printing_only = only
    await next_draw()
    Window.print()
  }

  task end_printing {
    loop {
      await Window.wait_for(["afterprint"])
      @printing_only = none
    }
  }

  fn mark(take letters: List<Letter>, question: Str) {
    if not await dialog.confirm(
      question,
      detail: "This can't be undone.",
      accept: "Mark as posted",
    ) {
      return
    }

    changed = Set.of(await Server.post.mark_posted(letters))
    sent = Set.of(letters.map(letter => letter.correspondent_id))
    @unmarked = letters.filter(letter => changed.has(letter.correspondent_id))
    @shown = @shown.filter_map(letter => {
      id = letter.correspondent_id
      if changed.has(id) {
        return copy try @due.first_where(it => it.correspondent_id == id)
      }

      if sent.has(id) { none } else { copy letter }
    })

    // The alerts that say which are at the top, and may be out of sight.
    if not changed.is_empty() {
      count = changed.size.with_noun("letter has", "letters have")
      toasts.show("{count} changed, and can't be marked. See the top of the page.", kind: :warning)
    }

    marked = letters.size - changed.size
    if marked > 0 {
      toasts.show(
        "{marked.with_noun("letter is", "letters are")} marked as posted.",
        kind: :success,
      )
    }
  }

  <title>"Letters to post"</title>
  <header class="screen-only">
    <hgroup>
      <h1>"Letters to post"</h1>
      <p>"Print them, and then mark them as posted before you leave this screen."</p>
    </hgroup>
    if not @shown.is_empty() {
      <div class="row">
        <button class="primary" on.click={await print(none)}>
          <Icon name={icons.printer}/>"Print all"
        </button>
        <button
          on.click={
            await mark(@shown, "Mark {@shown.size.with_noun("letter", "letters")} as posted?")
          }
        >
          "Mark all as posted"
        </button>
      </div>
    }
  </header>
  for letter in @unmarked {
    <p class="alert danger screen-only" role="alert">
      "The letter to {in_one_line(letter.to)} has changed since it was shown, so it isn't marked. Don't post the old one."
    </p>
  }
  if @shown != @due {
    <p class="alert warning screen-only">
      <span>
        "The letters that are due have changed since these were shown. Mark any that you've printed first. "
        <button class="link" on.click={(@shown, @unmarked) = (@due, [])}>"Show the latest"</button>
      </span>
    </p>
  } else if @shown.is_empty() {
    <p class="empty">"No letters are due."</p>
  }
  <div class="letters" tabindex="-1">
    for letter in @shown {
      id = letter.correspondent_id
      <div class="stack" class.to-print={@printing_only is none or @printing_only == id}>
        <div class="row screen-only">
          <h2><a href="/correspondents/{id}">{letter.to.name}</a></h2>
          <button
            class="end"
            aria-label="Print the letter to {letter.to.name}"
            on.click={await print(id)}
          >
            "Print"
          </button>
          <button
            aria-label="Mark the letter to {letter.to.name} as posted"
            on.click={await mark([letter], "Mark the letter to {letter.to.name} as posted?")}
          >
            "Mark as posted"
          </button>
        </div>
        <Sheet letter={letter}/>
      </div>
    }
  </div>
}

// Two correspondents may have the same name.
fn in_one_line(who: Correspondent) -> Text {
  if who.address.is_blank() { who.name } else { "{who.name} ({who.address})" }
}

view Sheet(letter: Letter) {
  <article class="letter">
    <p class="address">"{letter.to.name}\n{letter.to.address}"</p>
    <p>{dates.long(letter.dated)}</p>
    <p>"Dear {letter.to.name},"</p>
    <p>"This is how the names that you gave us stand in our book."</p>
    for item in letter.items { <ItemLines item={item}/> }
    if letter.items.any(item => item.remembrances.any(it => it.is_provisional)) {
      <p>
        "A provisional date may move once that year's feasts are settled. We'll write again if it does."
      </p>
    }
    <p>"The guest master"</p>
  </article>
}

view ItemLines(item: Item) {
  <div class="promise">
    <h3>{item.name}</h3>
    if item.is_released {
      <p>
        "Released. This name will no longer be read each year."
        if not item.remembrances.is_empty() { " The days that have begun will be finished:" }
      </p>
    } else {
      <p>{each_year(item.anniversary, item.days)}</p>
    }
    <ol class="years">
      for at, remembrance in item.remembrances key at {
        <li>
          {remembrance.span.in_words()}
          if remembrance.is_provisional { " " <i>"provisional"</i> }
        </li>
      }
    </ol>
  </div>
}
