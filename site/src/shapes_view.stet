// The boxes for the word shapes that have been taught.
import ./saved
import ./shapes { WordShape }

pub view WordShapes() {
  <section id="word-shapes" class="word-shapes" aria-label="Word shapes">
    <hgroup>
      <h2>"Which word shapes have been taught?"</h2>
      <p>
        "A word is only sounded out once all of its shapes are ticked. One such as “sat” needs none."
      </p>
    </hgroup>
    <div class="shapes">
      for shape in WordShape.all { <ShapeBox shape={shape}/> }
    </div>
  </section>
}

view ShapeBox(shape: WordShape) {
  <label class="shape">
    <input
      type="checkbox"
      aria-label={shape.title}
      aria-describedby="about-{shape.name}"
      checked={saved.taught.shapes.has(shape)}
      on.change={saved.change_known(known => known.set_shape(shape, checked))}
    />
    <strong>{shape.title}</strong>
    <span id="about-{shape.name}" class="about">
      <span class="examples">{shape.examples}</span>
    </span>
  </label>
}
