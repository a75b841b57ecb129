pub view Chapter(id: HtmlName, number: Int, title: Str, children: view()) {
  <section id={id} class="chapter" aria-label={title}>
    <h2><span class="numeral">"{number}"</span>{title}</h2>
    children()
  </section>
}
