// The history of one rotor, of one blade, or of everything.
import icons { Icon }
import locale
import ../../share/parts { describe_list }
import ../../src/history { ShownEntry }
import ../../src/state { Event, Topic }
import ./blade_parts { BladeLink }
import ./layout { Shell }

view HistoryScreen() at "/history" in Shell {
  <title>"History"</title>
  <header>
    <hgroup>
      <h1>"History"</h1><p>"Everything that's been recorded, with the latest first."</p>
    </hgroup>
  </header>
  <HistoryList topic={:everything}/>
}

pub view HistoryList(topic: Topic) {
  var before: Text? = none
  live found = Server.history.page(topic, @before)

  page = @found else return

  if page.entries.is_empty() { <p class="empty">"Nothing has been recorded yet."</p> }
  <ol class="history">
    for entry in page.entries {
      <li>
        <EventIcon event={entry.event}/>
        <p><Sentence entry={entry}/></p>
        <small class="muted">"{entry.author} · {locale.date_time(entry.at)}"</small>
      </li>
    }
  </ol>
  <div class="row history-pages">
    if @before is not none {
      <button on.click={@before = none}>"Latest entries"</button>
    }
    if page.older is some(older) {
      <button on.click={@before = older}>"Older entries"</button>
    }
  </div>
}

view Sentence(entry: ShownEntry) {
  match entry.event {
    :registered(weight) => { <Blade entry={entry}/>" was registered at {weight} g." }
    :registered_as(weight, part_number) => {
      <Blade entry={entry}/>" was registered at {weight} g, with the part number {part_number}."
    }
    :reweighed(was, now) => {
      <Blade entry={entry}/>" was reweighed at {now} g, from {was} g."
    }
    :renumbered(was, now) => {
      "The part number of "
      <Blade entry={entry}/>
      " was changed from {was else "none"} to {now else "none"}."
    }
    :damaged(note) => { <Blade entry={entry}/>" was reported as damaged: {note}" }
    :passed => { <Blade entry={entry}/>" was passed as sound." }
    :struck_off => { <Blade entry={entry}/>" was struck off the register." }
    :fitted(slot) => {
      <Blade entry={entry}/>" was fitted in slot {slot} of "<Rotor entry={entry}/>"."
    }
    :removed(slot) => {
      <Blade entry={entry}/>" was removed from slot {slot} of "<Rotor entry={entry}/>"."
    }
    :moved(was, now) => {
      <Blade entry={entry}/>" was moved from slot {was} to slot {now} of "<Rotor entry={entry}/>"."
    }
    :renamed(was) => { "{was} was renamed "<Rotor entry={entry}/>"." }
    :tolerance_changed(was, now) => {
      "The tolerance of "<Rotor entry={entry}/>" was changed from {was} g to {now} g."
    }
    :list_changed(was, now) => {
      <Rotor entry={entry}/>
      " was changed from taking {describe_list(was)} to taking {describe_list(now)}."
    }
    :deleted => "{entry.rotor?.name else "A rotor"} was deleted."
    :approved => { <Rotor entry={entry}/>" was approved." }
    :approval_withdrawn(reason) => {
      "The approval of "<Rotor entry={entry}/>" was withdrawn: {reason}"
    }
    :approval_cancelled => {
      "The approval of "<Rotor entry={entry}/>" was cancelled by a change."
    }
    :set_up(slot_count, tolerance) => {
      <Rotor entry={entry}/>" was set up with {slot_count} slots and a tolerance of {tolerance} g."
    }
    :set_up_for(slot_count, tolerance, takes) => {
      <Rotor entry={entry}/>
      " was set up with {slot_count} slots and a tolerance of {tolerance} g, to take {describe_list(takes)}."
    }
  }
}

view Blade(entry: ShownEntry) {
  if entry.serial is some(serial) { <BladeLink serial={serial}/> }
}

view Rotor(entry: ShownEntry) {
  if entry.rotor is some(rotor) { <a href="/rotors/{rotor.id}">{rotor.name}</a> }
}

view EventIcon(event: Event) {
  match event {
    :registered(_) | :registered_as(_, _) | :reweighed(_, _) => <Icon name={icons.weight}/>
    :damaged(_) => <Icon name={icons.triangle_alert} class="danger"/>
    :passed => <Icon name={icons.check}/>
    :struck_off | :deleted => <Icon name={icons.trash_2}/>
    :fitted(_) => <Icon name={icons.plus}/>
    :removed(_) => <Icon name={icons.minus}/>
    :moved(_, _) => <Icon name={icons.repeat}/>
    :approved => <Icon name={icons.badge_check} class="success"/>
    :approval_withdrawn(_) | :approval_cancelled => <Icon name={icons.badge_x} class="warning"/>
    :renumbered(_, _) | :renamed(_) | :tolerance_changed(_, _) | :list_changed(_, _) => <Icon
      name={icons.pencil}
    />
    :set_up(_, _) | :set_up_for(_, _, _) => <Icon name={icons.fan}/>
  }
}
