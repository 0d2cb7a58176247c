// The open file, as a strip of film with a frame for each scene.
import icons { Icon }
import ./cabinet
import ./cast
import ./dossier { Frame }
import ./film
import ./loot
import ./still { Still }
import ./words

pub view OpenFile() {
  <div class="file">
    <h3 aria-live="polite">"The file on {cast.diners[cabinet.open_id].name}"</h3>
    if cabinet.finishes[cabinet.open_id] is some(finish) {
      <p class="ending">{words.ending(finish)}</p>
    }
    <ol>
      for frame in cabinet.frames {
        <li id="frame-{frame.scene.name}" aria-current={frame.scene == film.scene}>
          <h4>{frame.scene.title}</h4>
          <Still stack={frame.stack}/>
          <Findings frame={frame}/>
        </li>
      }
    </ol>
  </div>
}

view Findings(frame: Frame) {
  <div class="totals">
    <p>{words.points_with_gain(frame)}</p>
    <p>{words.ounces_with_gain(frame)}</p>
  </div>
  <p class="balance">{words.balance(frame.stack)}</p>
  <div class="theft">
    if frame.theft is some(theft) {
      <span class="food" role="img" aria-label={theft.food.name}>
        <Icon name={loot.picture(theft.food)}/>
      </span>
      <p>{words.charge(theft, frame.stack)}</p>

      // A raccoon's excuse is for its latest theft, which in this scene is this one.
      <p><q>{frame.stack.crew[theft.part.level].excuse}</q></p>
    } else {
      <p>"Nothing went missing."</p>
    }
  </div>
  for sentence in words.turns(frame) {
    <p class="turn">{sentence}</p>
  }
}
