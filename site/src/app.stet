import ./views/editor { Editor }

view Page() {
  <div class="app dark">
    <main><Editor/></main>
  </div>
}
