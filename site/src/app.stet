import ./views/village_guide { VillageGuide }

view Page() {
  <main class="light">
    <h1>"Go and Borrow Butter"</h1>
    <VillageGuide/>
  </main>
}
