import site
import widgets/dialog
import widgets/tabs
import ./reader_menu { ReaderMenu }
import ./reading_screen { ReadingScreen }
import ./roster { Roster }
import ./saved
import ./sheet_screen { SheetScreen }
import ./sounds_screen { SoundsScreen }
import ./steps { Step }

const config = site.Config { base: "./" }

// A child's record is only erased once the adult has said yes.
claim before Roster.remove(_, _) { dialog.confirm returned true }

view Page() {
  <div id="top" class="page">
    <header class="masthead">
      <h1>
        "Sentences "
        <span class="team">"Sh"</span>
        "e Can S"
        <span class="team">"ou"</span>
        "nd "
        <span class="team">"Ou"</span>
        "t"
      </h1>
      <tabs.Tabs
        id="steps"
        aria-label="Steps"
        items={Step.all}
        selected={steps.current}
        on.select={steps.show(value)}
      >
        view label(step) {
          <span class="step-number" aria-hidden="true">{Int(step) + 1}</span> {step.title}
        }
      </tabs.Tabs>
      <ReaderMenu/>
    </header>
    <main>
      if saved.is_unreadable {
        <p class="alert warning" role="alert">
          "What this browser had saved couldn't be read, so the page has started afresh."
        </p>
      } else if saved.reader.has_lost_her_drill() {
        <p class="alert warning" role="alert">
          "What was saved for {saved.reader.label()} couldn't be read, so this reader has started afresh."
        </p>
      }
      <tabs.Panel id="steps">
        match steps.current {
          :sounds => <SoundsScreen/>
          :read => <ReadingScreen/>
          :take_home => <SheetScreen/>
        }
      </tabs.Panel>
    </main>
    <dialog.ConfirmDialog/>
  </div>
}
