// The page. Its rules are in rules/, its picture in scene/, and its state and views in page/.
import ./page/panel { Panel }
import ./page/stage { Stage }

view Page() {
  <main class="dark">
    <Stage/>
    <Panel/>
  </main>
}
