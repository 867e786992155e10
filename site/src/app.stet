// Where the Bell Falls times a debate speech, and marks the points that the judge will never hear.
import widgets/dialog
import widgets/toasts
import widgets/tooltips
import ./views/masthead { Masthead }
import ./views/method { Method }
import ./views/points { Points }
import ./views/script { Script }
import ./views/tables { Figures, SectionTimes }
import ./views/timekeeper { Timekeeper }
import ./views/toolbar { Toolbar }

view Page() {
  <div class="table-top light">
    <header class="screen-only">
      <hgroup>
        <h1>"Where the Bell Falls"</h1>
        <p>
          "Time a speech at the student’s own pace, and see which promises the judge will never hear."
        </p>
      </hgroup>
      <Toolbar/>
    </header>
    <main>
      <Masthead/>
      <FormPart letter="A" title="Points promised">
        view note() { {points.tally} }
        <Points/>
      </FormPart>
      <FormPart letter="B" title="The speech">
        view note() {
          <span class="screen-only">
            "Click a sentence to strike it out, and again to restore it."
          </span>
        }
        <Script/>
      </FormPart>
      <FormPart letter="C" title="Time by section"><SectionTimes/></FormPart>
      <FormPart letter="D" title="Figures as spoken"><Figures/></FormPart>
      <FormPart letter="E" title="How this form is marked"><Method/></FormPart>
    </main>
    <Timekeeper/>
    <dialog.ConfirmDialog/>
    <toasts.ToastList/>
    <tooltips.Tooltips/>
  </div>
}

view FormPart(letter: Str, title: Str, note: view() = view() {}, children: view()) {
  <section>
    <div class="part-heading">
      <h2 class="caption"><span aria-hidden="true">{letter}</span>{title}</h2>
      <p>note()</p>
    </div>
    children()
  </section>
}
