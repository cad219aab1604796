// The page. Its rules are in rules/, its picture in scene/, and its state and views in page/.
import widgets/toasts
import widgets/tooltips
import ./page/keys { Help }
import ./page/panel { Panel }
import ./page/stage { Stage }
import ./page/toolbar { Toolbar }
import ./page/top_bar { TopBar }

view Page() {
  <main class="dark" on.keydown={keys.press(event)}>
    <TopBar/>
    <Stage/>
    <Toolbar/>
    <Panel/>
    <Help/>
    <tooltips.Tooltips/>
    <toasts.ToastList/>
  </main>
}
