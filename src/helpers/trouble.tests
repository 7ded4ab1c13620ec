// What can come between her page and the server.
import test_server { every_time }
import test_tabs { BrowserTab }
import server/scenarios { kill, start, wait }

pub type Trouble = offline | lost_requests | lost_replies | late_request | server_down

// It lasts through her countdown and for `length` more. Her page then gets a minute to recover.
pub fn Trouble.sit_out(self, tab: BrowserTab, length: Duration) {
  match self {
    :offline => tab.set_network(:offline)
    :lost_requests => tab.set_network(:lost_request(every_time))
    :lost_replies => tab.set_network(:lost_reply(every_time))
    :late_request => tab.set_network(:late_request(length))
    :server_down => kill()
  }

  wait(8s + length)
  if self is :server_down { start([]) } else { tab.set_network(:ok) }
  wait(1m)
}
