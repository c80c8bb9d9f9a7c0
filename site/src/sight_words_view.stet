// The child's list of sight words.
import locale
import widgets/combobox { MultiSelect, Option }
import ./common_words { common_sight_words }
import ./known { Known }
import ./saved
import ./typing { with_letters_apart }
import ./vocabulary { Vocabulary }

pub view SightWords() {
  <section id="sight-words" class="sight-words" aria-label="Sight words">
    <hgroup>
      <h2>"Which words are known by sight?"</h2>
      <p>
        "These can be used even if they can't be sounded out. Then they're read whole, and have a heart."
      </p>
    </hgroup>
    <div class="common">
      for text in common_sight_words {
        <label>
          <input
            type="checkbox"
            checked={saved.taught.sight_words.has(text)}
            on.change={saved.change_known(known => known.set_sight_word(text, checked))}
          />
          {text}
        </label>
      }
    </div>
    <WaitingWords/>
    <div class="columns">
      <WordList
        label="Names"
        hint="Add the child's own name, or a friend's or a pet's, and it will star in sentences."
        words={saved.taught.names}
        on.change={saved.change_known(known => known.set_names(value))}
      />
      <WordList
        label="Other sight words"
        hint="Type a word and press Enter, or paste a whole list."
        words={saved.taught.other_words()}
        on.change={saved.change_known(known => known.set_other_words(value))}
      />
    </div>
  </section>
}

view WaitingWords() {
  live waiting = saved.readable.waiting_words()

  if not @waiting.is_empty() {
    <p class="alert warning waiting" role="status">{waiting_notice(@waiting, saved.taught)}</p>
  }
}

fn waiting_notice(waiting: [Text], known: Known) -> Text {
  words = locale.list(waiting.map(text => "“{text}”"))
  (verb, pronoun) = if waiting.size == 1 { ("is", "it") } else { ("are", "them") }
  "{words} {verb} waiting for a sentence. {way_to_quote(known)} lets {pronoun} in."
}

// "Said" isn't enough if her sentences have nobody in them to say it.
fn way_to_quote(known: Known) -> Str {
  if known.knows_by_sight("said") { return "Adding a name" }

  var with_said = copy known
  with_said.set_sight_word("said", true)
  if Vocabulary(with_said).waiting_words().is_empty() {
    "Ticking “said”"
  } else {
    "Ticking “said” and adding a name"
  }
}

view WordList(label: Str, hint: Str, words: [Text], on.change: List<Text>) {
  <div class="word-list">
    <h3>{label}</h3>
    <MultiSelect
      aria-label={label}
      autocapitalize="off"
      chosen={words.map(text => chip_for(text))}
      options={[]}
      allows_custom={true}
      on.change={on.change(value.map(option => option.value))}
    />
    <small class="muted">{hint}</small>
  </div>
}

// The field ignores an entry that matches a chip's value. A word that was saved with joined letters
// has to be respelled if it's pasted again, so its value matches none.
fn chip_for(text: Str) -> Option {
  Option { value: if text == with_letters_apart(text) { text } else { "{text} " }, label: text }
}
