// The first screen, where the adult ticks what has been taught.
import icons { Icon }
import random
import ./saved
import ./sentence { Sentence, Token }
import ./shapes { WordShape }
import ./shapes_view { WordShapes }
import ./sight_words_view { SightWords }
import ./sounds { Group, Sound }
import ./steps
import ./vocabulary { Vocabulary }
import ./widths
import ./word { Spelling }
import ./word_view { MarkedWord }

live shaky_sounds = saved.reader.drill.so_far().progress.shaky_sounds()

pub view SoundsScreen() {
  <div class="setup">
    <div class="choices">
      <hgroup>
        <h2>"Which sounds have been taught?"</h2>
        <p>"The child is only asked to sound out words that are built from the ones you tick."</p>
      </hgroup>
      for group in Group.all { <GroupOfSounds group={group}/> }
      <WordShapes/>
      <SightWords/>
    </div>
    <Preview/>
  </div>
}

fn set_taught(sounds: [Sound], is_taught: Bool) {
  saved.change_known(known => known.set_taught(sounds, is_taught))
}

view GroupOfSounds(group: Group) {
  live up_to_here = Sound.all.filter(sound => Int(sound.group) <= Int(group))
  live has_all_so_far = @up_to_here.all(sound => saved.taught.sounds.has(sound))

  <section class="group" aria-label={group.title}>
    <header>
      <h3>{group.title}</h3>
      if @has_all_so_far {
        <button
          class="link"
          aria-label="Untick these: {group.title}"
          on.click={set_taught(group.sounds(), false)}
        >
          "Untick these"
        </button>
      } else {
        <button
          class="link"
          aria-label="Tick all up to here: {group.title}"
          on.click={set_taught(@up_to_here, true)}
        >
          "Tick all up to here"
        </button>
      }
    </header>
    <div class="tiles">
      for sound in group.sounds() { <Tile sound={sound}/> }
    </div>
  </section>
}

view Tile(sound: Sound) {
  <label class="tile" class.vowel={sound.is_vowel()}>
    <input
      type="checkbox"
      aria-label={sound.description()}
      checked={saved.taught.sounds.has(sound)}
      on.change={set_taught([sound], checked)}
    />
    <span class="letters">{sound.label()}</span>
    <span class="example"><span>{sound.picture}</span>{sound.example}</span>
    if @shaky_sounds.has(sound) { <span class="shaky flag">"shaky"</span> }
  </label>
}

// Shows what the ticks add up to, with a sentence that changes as they do.
view Preview() {
  var seed = 1
  live word_count = saved.readable.words().count(word => word is :sounded(_))
  live sight_count = saved.readable.words().size - @word_count
  live sample = sample_sentence(saved.readable, @seed)

  <aside class="preview" aria-label="Preview">
    <p class="count" role="status">
      <strong>{@word_count.with_commas()}</strong>
      if @word_count == 1 { " word to sound out" } else { " words to sound out" }
    </p>
    <button class="link sight-count" on.click={Window.scroll_to("sight-words")}>
      if @sight_count == 0 { "Add sight words" } else { "and {@sight_count} known by sight" }
    </button>
    <button class="link shape-count" on.click={Window.scroll_to("word-shapes")}>
      "{saved.taught.shapes.size} of {WordShape.all.size} word shapes"
    </button>
    if @sample is some(line) {
      <p class="sample" style.--width={widths.widest(line.tokens)}>
        for i, token in line.tokens key i { <MarkedWord token={token}/> }
      </p>
      <button class="ghost small another" on.click={@seed += 1}>
        <Icon name={icons.dices}/>"Show another"
      </button>
      <button class="primary big" on.click={start_reading()}>
        "Start reading"<Icon name={icons.arrow_right}/>
      </button>
    } else {
      <HowItWorks/>
      <p class="hint">"Ticking s, a, t and p is enough for a first sentence."</p>
    }
  </aside>
}

fn start_reading() {
  saved.start_todays_session()
  steps.go_to(:read)
}

view HowItWorks() {
  <ol class="how">
    <li>"Tick the sounds, and the page makes silly sentences from them."</li>
    <li>
      "The child reads aloud, and you tap any part that's misread."
      <span class="demo"><MarkedWord token={example_word} missed={[Sound.sh]}/></span>
    </li>
    <li>
      "A chain of words follows, changing one sound at a time."
      <span class="demo chain">"ship → shop → shot"</span>
    </li>
    <li>"Print a page to take home."</li>
  </ol>
}

const example_word = Token { word: :sounded(Spelling.parse("sh.i.p") else panic("not a word")) }

fn sample_sentence(vocabulary: Vocabulary, seed: Int) -> Sentence? {
  var rng = random.new(seed)
  sentence.compose(vocabulary, [], edit rng, _ => 1.0)
}
