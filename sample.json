{
  "title": "Papers of Governor Hale",
  "limits": {
    "not_before": "1774",
    "not_after": "1774"
  },
  "routes": [
    {
      "from": "Boston",
      "to": "Fort Ann",
      "days": 4
    },
    {
      "from": "Boston",
      "to": "London",
      "days": 28
    }
  ],
  "last_number": 6,
  "rows": [
    {
      "depth": 0,
      "is_ordered": true,
      "item": {
        "bundle": "Letterbook"
      }
    },
    {
      "depth": 1,
      "is_ordered": false,
      "item": {
        "letter": {
          "number": 1,
          "title": "To the Secretary, on the riots",
          "written": "3 March 1774",
          "read_as": "",
          "sent_from": "Boston",
          "sent_to": "London",
          "limits": {
            "not_before": "",
            "not_after": ""
          },
          "because": ""
        }
      }
    },
    {
      "depth": 2,
      "is_ordered": false,
      "item": {
        "letter": {
          "number": 5,
          "title": "From the Secretary",
          "written": "April",
          "read_as": "",
          "sent_from": "London",
          "sent_to": "Boston",
          "limits": {
            "not_before": "",
            "not_after": ""
          },
          "because": ""
        }
      }
    },
    {
      "depth": 1,
      "is_ordered": false,
      "item": {
        "letter": {
          "number": 2,
          "title": "To Colonel Pike, ordering powder",
          "written": "March",
          "read_as": "",
          "sent_from": "Boston",
          "sent_to": "Fort Ann",
          "limits": {
            "not_before": "",
            "not_after": ""
          },
          "because": ""
        }
      }
    },
    {
      "depth": 2,
      "is_ordered": false,
      "item": {
        "letter": {
          "number": 4,
          "title": "From Pike, powder sent",
          "written": "Friday",
          "read_as": "",
          "sent_from": "Fort Ann",
          "sent_to": "Boston",
          "limits": {
            "not_before": "",
            "not_after": "21 March 1774"
          },
          "because": "docketed on that day"
        }
      }
    },
    {
      "depth": 1,
      "is_ordered": false,
      "item": {
        "letter": {
          "number": 3,
          "title": "To the Council",
          "written": "12th March 1774",
          "read_as": "",
          "sent_from": "Boston",
          "sent_to": "Boston",
          "limits": {
            "not_before": "",
            "not_after": ""
          },
          "because": ""
        }
      }
    },
    {
      "depth": 0,
      "is_ordered": false,
      "item": {
        "letter": {
          "number": 6,
          "title": "To the sheriff",
          "written": "Tuesday",
          "read_as": "",
          "sent_from": "",
          "sent_to": "",
          "limits": {
            "not_before": "",
            "not_after": ""
          },
          "because": ""
        }
      }
    }
  ]
}
