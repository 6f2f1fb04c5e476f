import icons { Icon }
import ./views/listings { Listings }

view Page() {
  <div class="page">
    <header class="masthead">
      <h1><Icon name={icons.folder_sync}/>"Two Folder Listings Settled"</h1>
    </header>
    <main class="stack"><Listings/></main>
  </div>
}
