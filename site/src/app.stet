import ./views/warehouse { Warehouse }

view Page() {
  <main class="light">
    <h1>"Seal the Box"</h1>
    <Warehouse/>
  </main>
}
