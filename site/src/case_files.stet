// The whole day at once, as far as it has been watched.
import ./file_frames { OpenFile }
import ./film
import ./race_chart { Race }

pub view CaseFiles() {
  <section class="case-files" aria-labelledby="case-files">
    <h2 id="case-files">"The case files"</h2>
    <p>
      "The day so far, through “{film.furthest.title}.” Pick a name for its file, or a mark to see it on the chart."
    </p>
    <Race/>
    <OpenFile/>
  </section>
}
