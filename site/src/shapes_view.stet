// The boxes for the word shapes that have been taught.
import ./readiness
import ./saved
import ./shapes { WordShape }

live progress = saved.reader.drill.so_far().progress

pub view WordShapes() {
  <section id="word-shapes" class="word-shapes" aria-label="Word shapes">
    <hgroup>
      <h2>"Which word shapes have been taught?"</h2>
      <p>
        "A word is only sounded out once all of its shapes are ticked. One such as “sat” needs none."
      </p>
    </hgroup>
    <div class="shapes">
      for shape in WordShape.all { <ShapeBox shape={shape}/> }
    </div>
  </section>
}

view ShapeBox(shape: WordShape) {
  <label class="shape">
    <input
      type="checkbox"
      aria-label={shape.title}
      aria-describedby="about-{shape.name}"
      checked={saved.taught.shapes.has(shape)}
      on.change={saved.change_known(known => known.set_shape(shape, checked))}
    />
    <strong>{shape.title}</strong>
    <span id="about-{shape.name}" class="about">
      <span class="examples">{shape.examples}</span>
      if saved.taught.shapes.has(shape) {
        tally = readiness.tally(shape, saved.taught, @progress)
        <small>"{tally.secure} secure, {tally.shaky} shaky"</small>
        if tally.is_shaky() { <span class="shaky flag">"shaky"</span> }
      } else {
        gained = readiness.words_gained(shape, saved.taught)
        <small>{gained.with_noun("more word", "more words")}</small>
      }
    </span>
  </label>
}
