// The rule for two tabs. They share one My town, and neither may erase the other's work. So a tab
// catches up whenever it hears of a save, and again just before it saves, in case the news hasn't
// come yet. It then drops whatever was meant for the old town.
import storage
import widgets/toasts
import ./edits { Edit }
import ./following
import ./open_form
import ./play
import ./venue
import ./workshop { News }

live other_tabs = storage.watch(workshop.storage_key, on.outside_change: catch_up())

// A line scores the same under any names. In a rebuilt town there's nowhere to enter it.
pub fn drops_line(news: News) -> Bool { news == :rebuilt }

// An edit that was made to another town could land on the wrong street. Starting again uses nothing
// of the old town, so it goes ahead, and Undo then brings back the other tab's.
pub fn drops_edit(news: News, change: Edit) -> Bool {
  news != :same_town and change is not :start_again(_)
}

pub fn catch_up() -> ignorable News {
  was_building = copy venue.is_building
  news = workshop.read_again()
  if venue.current is :my_town and drops_line(news) {
    play.remove_line()
    following.stop()
  }

  if news != :same_town {
    // A form that's open would erase the other tab's work.
    open_form.close()
    if was_building { toasts.show("My town was changed in another tab.") }
  }

  news
}
