{"number":3,"question":{"line":{"liquid":"crude","duty":"heavy","is_flowing":true,"inlet_pressure":1800,"inlet_height":160,"legs":[{"height":110,"bore":"narrow","pump":0},{"height":50,"bore":"narrow","pump":0},{"height":40,"bore":"narrow","pump":0},{"height":90,"bore":"narrow","pump":0},{"height":160,"bore":"narrow","pump":0},{"height":190,"bore":"wide","pump":0},{"height":180,"bore":"wide","pump":0},{"height":150,"bore":"wide","pump":800},{"height":120,"bore":"wide","pump":0},{"height":100,"bore":"medium","pump":0},{"height":80,"bore":"medium","pump":0},{"height":90,"bore":"medium","pump":0}]},"ask":{"rank":[2,7,9,11]},"focus":{"effect":"friction","percent":60}},"log":[{"number":1,"question":{"line":{"liquid":"water","duty":"normal","is_flowing":true,"inlet_pressure":2600,"inlet_height":60,"legs":[{"height":110,"bore":"medium","pump":0},{"height":200,"bore":"medium","pump":0},{"height":250,"bore":"medium","pump":0},{"height":200,"bore":"medium","pump":0},{"height":90,"bore":"wide","pump":0},{"height":30,"bore":"wide","pump":0},{"height":70,"bore":"wide","pump":0},{"height":160,"bore":"wide","pump":600},{"height":210,"bore":"wide","pump":0},{"height":170,"bore":"narrow","pump":0},{"height":100,"bore":"narrow","pump":0},{"height":70,"bore":"narrow","pump":0}]},"ask":{"rank":[3,6,9,11]},"focus":{"effect":"height","percent":50}},"reply":{"order":[11,6,9,3]},"weights":{"height":{"percent":100,"low":40,"high":100},"friction":{"percent":50,"low":0,"high":100},"pumping":{"percent":100,"low":90,"high":140}}},{"number":2,"question":{"line":{"liquid":"brine","duty":"heavy","is_flowing":true,"inlet_pressure":1100,"inlet_height":150,"legs":[{"height":140,"bore":"medium","pump":0},{"height":120,"bore":"medium","pump":0},{"height":80,"bore":"medium","pump":0},{"height":60,"bore":"medium","pump":0},{"height":60,"bore":"narrow","pump":0},{"height":90,"bore":"narrow","pump":0},{"height":120,"bore":"narrow","pump":0},{"height":120,"bore":"narrow","pump":0},{"height":100,"bore":"wide","pump":500},{"height":90,"bore":"wide","pump":0},{"height":70,"bore":"wide","pump":0},{"height":40,"bore":"wide","pump":0}]},"ask":{"estimate":5},"focus":{"effect":"friction","percent":80}},"reply":{"reading":1760},"weights":{"height":{"percent":100,"low":60,"high":100},"friction":{"percent":90,"low":0,"high":100},"pumping":{"percent":100,"low":100,"high":140}}}],"right_count":1}
