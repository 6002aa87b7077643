import ./views/primer { Primer }

view Page() {
  <main class="light">
    <h1>"Seal the Box"</h1>
    <Primer/>
  </main>
}
