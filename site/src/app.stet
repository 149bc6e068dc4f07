import ./views/sky { Sky }

view Page() {
  <main class="dark">
    <Sky/>
  </main>
}
