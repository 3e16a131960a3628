import ./picture { Picture }

view Page() {
  <main class="app dark">
    <div class="seascape">
      <Picture/>
      <header>
        <h1>"The Rest of the Iceberg"</h1>
      </header>
    </div>
  </main>
}
