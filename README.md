# Standing Search Newswire

A TCP server that matches each published article against readers' standing searches.
