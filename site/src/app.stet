// Rights Chains follows a work through the contracts that pass it between publishers.
import ./diagram/diagram { Diagram }
import ./top_bar { TopBar }

view Page() {
  <div class="app">
    <TopBar/>
    <main><Diagram/></main>
  </div>
}
