{"number":3,"question":{"line":{"liquid":"crude","duty":"normal","is_flowing":true,"inlet_pressure":900,"inlet_height":150,"legs":[{"height":70,"bore":"wide","pump":0},{"height":30,"bore":"wide","pump":0},{"height":70,"bore":"wide","pump":0},{"height":130,"bore":"wide","pump":0},{"height":160,"bore":"narrow","pump":0},{"height":140,"bore":"narrow","pump":1100},{"height":100,"bore":"narrow","pump":0},{"height":60,"bore":"narrow","pump":0},{"height":30,"bore":"narrow","pump":0},{"height":40,"bore":"narrow","pump":0},{"height":80,"bore":"narrow","pump":0},{"height":140,"bore":"narrow","pump":0}]},"ask":{"range":3800},"focus":{"effect":"pumping","percent":80}},"log":[{"number":1,"question":{"line":{"liquid":"water","duty":"normal","is_flowing":true,"inlet_pressure":2600,"inlet_height":60,"legs":[{"height":110,"bore":"medium","pump":0},{"height":200,"bore":"medium","pump":0},{"height":250,"bore":"medium","pump":0},{"height":200,"bore":"medium","pump":0},{"height":90,"bore":"wide","pump":0},{"height":30,"bore":"wide","pump":0},{"height":70,"bore":"wide","pump":0},{"height":160,"bore":"wide","pump":600},{"height":210,"bore":"wide","pump":0},{"height":170,"bore":"narrow","pump":0},{"height":100,"bore":"narrow","pump":0},{"height":70,"bore":"narrow","pump":0}]},"ask":{"rank":[3,6,9,11]},"focus":{"effect":"height","percent":50}},"reply":{"order":[3,6,9,11]},"weights":{"height":{"percent":0,"low":0,"high":100},"friction":{"percent":100,"low":40,"high":120},"pumping":{"percent":0,"low":-50,"high":100}}},{"number":2,"question":{"line":{"liquid":"diesel","duty":"light","is_flowing":true,"inlet_pressure":1600,"inlet_height":40,"legs":[{"height":30,"bore":"narrow","pump":0},{"height":70,"bore":"narrow","pump":0},{"height":130,"bore":"narrow","pump":0},{"height":150,"bore":"narrow","pump":500},{"height":150,"bore":"narrow","pump":0},{"height":140,"bore":"medium","pump":0},{"height":120,"bore":"medium","pump":0},{"height":90,"bore":"medium","pump":400},{"height":80,"bore":"medium","pump":0},{"height":130,"bore":"wide","pump":0},{"height":200,"bore":"wide","pump":0},{"height":230,"bore":"wide","pump":0}]},"ask":{"estimate":4},"focus":{"effect":"height","percent":80}},"reply":{"reading":1020},"weights":{"height":{"percent":100,"low":0,"high":100},"friction":{"percent":100,"low":30,"high":110},"pumping":{"percent":100,"low":-100,"high":100}}},{"number":3,"question":{"line":{"liquid":"crude","duty":"normal","is_flowing":true,"inlet_pressure":900,"inlet_height":150,"legs":[{"height":70,"bore":"wide","pump":0},{"height":30,"bore":"wide","pump":0},{"height":70,"bore":"wide","pump":0},{"height":130,"bore":"wide","pump":0},{"height":160,"bore":"narrow","pump":0},{"height":140,"bore":"narrow","pump":1100},{"height":100,"bore":"narrow","pump":0},{"height":60,"bore":"narrow","pump":0},{"height":30,"bore":"narrow","pump":0},{"height":40,"bore":"narrow","pump":0},{"height":80,"bore":"narrow","pump":0},{"height":140,"bore":"narrow","pump":0}]},"ask":{"range":3800},"focus":{"effect":"pumping","percent":80}},"reply":{"range":[390,1620]},"weights":{"height":{"percent":100,"low":100,"high":100},"friction":{"percent":40,"low":0,"high":100},"pumping":{"percent":100,"low":80,"high":100}}}],"right_count":1}