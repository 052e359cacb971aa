view Page() {
  <main class="flow narrow"><h1>"The Back of the Sampler"</h1></main>
}
