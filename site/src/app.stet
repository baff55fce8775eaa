import icons { Icon }
import ./scene { Height, Scene }
import ./stock

view Page() {
  <div class="page">
    <header class="masthead">
      <h1><Icon name={icons.mountain}/>"Pressure Over the Hills"</h1>
    </header>
    <main class="sheet">
      <header class="prompt"><h2>"Where is the pressure highest, and where lowest?"</h2></header>
      <Scene line={stock.opener.line}>
        for km in stock.opener.marks() {
          <Height line={stock.opener.line} km={km} label="km {km}"/>
        }
      </Scene>
    </main>
  </div>
}
