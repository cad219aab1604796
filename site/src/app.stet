// The page. Its rules are in rules/, its picture in scene/, and its state and views in page/.
import widgets/toasts
import widgets/tooltips
import ./page/panel { Panel }
import ./page/stage { Stage }
import ./page/toolbar { Toolbar }
import ./page/top_bar { TopBar }

view Page() {
  <main class="dark">
    <TopBar/>
    <Stage/>
    <Toolbar/>
    <Panel/>
    <tooltips.Tooltips/>
    <toasts.ToastList/>
  </main>
}
