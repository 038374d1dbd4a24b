// Chooses what's shown. view.stet and menu.stet draw it.
part of host

pub fn Host.scene(self) -> Scene {
  match @stage {
    :welcome(_) | :tour(_) => :unattended
    :visit(visit) => match visit.sight() {
      :session | :last_screen => :session(visit.instance.id)
      :menu(_) => :menu
      :warning(_, _) => :warning
    }
  }
}

pub fn Host.picture(self) -> Picture {
  // With nobody there, the only screens that are read are a tour's and an untouched copy's. In a
  // visit, only the visitor's own is, and not even that behind the menu or the warning.
  claim before Instance.frame(shown) {
    match @stage {
      :welcome(_) => shown.is_untouched
      :tour(showing) => shown.is_untouched or shown.id == showing.instance.id
      :visit(visit) => shown.id == visit.instance.id and not @is_covered()
    }
  }

  // A visitor sees their copy, the menu with its mark, or the warning for as long as that is being
  // timed.
  claim if @stage is :visit(visit) {
    if not @is_covered() {
      last Instance.frame returned frame and identical(result.body, frame)
    } else if not @is_warning() {
      last menu.frame(marked: row) returned frame
        and visit.marked == row
        and identical(result.body, frame)
    } else {
      last view.warning_card returned card and identical(result.body, card)
    }
  }

  exhibit = @bays[@current].standby.exhibit
  match @stage {
    :welcome(_) => @welcome_picture()
    :tour(showing) if showing.is_loading() => @welcome_picture()
    :tour(showing) => view.tour(exhibit, showing.tour, showing.instance.frame())
    :visit(visit) => match visit.sight() {
      :session => view.session(exhibit, visit.instance.frame(), @menu_key)
      :last_screen => view.last_screen(exhibit, visit.instance.frame(), @menu_key)
      :menu(marked) => view.cover(exhibit, @menu_frame(marked))
      :warning(_, time_left) => view.cover(exhibit, view.warning_card(@processes.size, time_left))
    }
  }
}

fn Host.welcome_picture(self) -> Picture {
  standby = @bays[@current].standby
  waiting =
    standby.copy_that_reached_welcome() else return view.not_ready(standby.exhibit, @processes.size)

  view.welcome(standby.exhibit, waiting.frame())
}

fn Host.menu_frame(self, marked: Row) -> tui.Frame {
  offers = @bays.map(bay => bay.offer())
  menu.frame(@processes.size, @bays[@current].standby.exhibit.name, offers, marked)
}
