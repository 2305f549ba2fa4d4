// When the screens' tabs hand the focus on to the answer, so that the arrow keys select in it.

// `is_due` says that the focus goes on as soon as an answer is shown.
pub data Handover { last_used: Device = :keyboard, is_due: Bool = false }

pub type Device = keyboard | pointer

// What can happen at the tabs.
pub type TabEvent = used(Device) | selected_another | clicked_selected | lost_focus

pub fn Handover.after(self, event: TabEvent) -> Handover {
  match event {
    :used(device) => Handover { ..self, last_used: device }
    :selected_another => Handover { ..self, is_due: @last_used == :pointer }
    :clicked_selected => Handover { ..self, is_due: true }
    :lost_focus => Handover { ..self, is_due: false }
  }
}
